// How much trouble a step's current wording has caused, by which the trouble spots are ranked.
import ./records { Entry, Outcome }

// How many testers had each kind of trouble. Each counts once, at their worst, so that one person
// who keeps trying doesn't outweigh several who were stopped.
pub data Trouble { stopped: Size = 0, helped: Size = 0, guessed: Size = 0 }

table weight(outcome: Outcome) -> Int {
  :worked  => 0
  :guessed => 1
  :helped  => 3
  :stopped => 5
}

// `entries` are one step's, and `version` is its current one.
pub fn trouble(version: Int, entries: [Entry]) -> Trouble {
  var worst = Map<Text, Outcome>()
  for entry in entries {
    if entry.version == version
        and weight(entry.outcome) > weight(worst.get(entry.tester) else :worked) {
      worst[entry.tester] = entry.outcome
    }
  }

  Trouble {
    stopped: worst.count((_, outcome) => outcome is :stopped),
    helped: worst.count((_, outcome) => outcome is :helped),
    guessed: worst.count((_, outcome) => outcome is :guessed),
  }
}

pub fn Trouble.score(self) -> Int {
  @stopped * weight(:stopped) + @helped * weight(:helped) + @guessed * weight(:guessed)
}
