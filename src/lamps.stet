// What a step's lamp shows, and who could still turn it green. Lamps aren't saved. Each is worked
// out from its own step's version and entries, which is why a rewrite clears just that one.
import ../share/lamp_colors { Lamp }
import ./records { Entry, Sighting }

// `entries` are one step's, and `version` is its current one.
pub fn lamp(version: Int, entries: [Entry]) -> Lamp {
  claim (result is :green) == any entry in entries {
    entry.version == version and entry.is_first_sight and entry.outcome is :worked
  }

  claim (result is :dark) == every entry in entries { entry.version != version }

  claim (result is :red)
    == (result is not :green
      and any entry in entries { entry.version == version and entry.outcome is :stopped })

  // However often people who know the answer succeed, that alone never ships a step.
  claim if entries.all(entry => not entry.is_first_sight) { result is not :green }

  // The writer is never told that a wording only needs a fresh reader, if it has troubled someone.
  claim if result is :blue {
    every entry in entries { entry.version != version or entry.outcome is :worked }
  }

  if entries.any(entry => proves(entry, version)) { return :green }
  if entries.any(entry => entry.version == version and entry.outcome is :stopped) { return :red }
  if entries.any(entry => entry.version == version and entry.outcome is not :worked) {
    return :amber
  }

  if entries.any(entry => entry.version == version) { :blue } else { :dark }
}

pub fn proves(entry: Entry, version: Int) -> Bool {
  entry.version == version and entry.is_first_sight and entry.outcome is :worked
}

// Whether a tester's sighting of a step leaves them a first sight of its current `version`. Just
// opening an earlier one spoils them, whether or not they logged it.
pub fn is_unspoiled(sighting: Sighting?, version: Int) -> Bool {
  seen = sighting else return true
  seen.first_version == version and seen.entry_count == 0
}
