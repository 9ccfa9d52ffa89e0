// Several people, or one person's tabs, act at the same time. Whichever order the server takes them
// in, what each was told has to match what was saved.
import calls { ExportCall, Seen }
import tasks
import server/scenarios { TestClient }
import ../share/lamp_colors { Lamp }
import ./guides
import ./main { play }
import ./scenes { drafted, markdown }
import ./split { configuring, splitting }
import ./testers
import ./traffic
import ./update { applying }
import ./walk
import ./steps

with scenarios

// Sends the calls at once, and returns whether each was accepted.
fn race(racers: [(TestClient, ExportCall<()>)]) -> List<Bool> {
  tasks.map_index(racers.size, i => {
    racers[i].0.send(racers[i].1) catch refusal {
      expect refusal.kind is :invalid | :forbidden | :not_found
      return false
    }

    true
  })
}

test "of two tabs that open the next step and a rewrite, just one does" {
  play(() => {
    guide = drafted()
    ann = guide.tester("ann")
    ann.pass(1)
    guide.rewrite(1, "Unzip")
    opening =
      [1, 2].map(number => (copy ann.client, Server.walk.open(guide.id, guide.step(number).id)))
    simulate(only: [], () => {
      accepted = race(opening)
      expect accepted[0] != accepted[1]
      expect ann.walk().open_step?.title == if accepted[0] { "Unzip" } else { "Configure" }
      expect guide.signal(2).unseen_by.has("ann") == accepted[0]
    })
  })
}

test "a tester who races a hold is either held or on record" {
  play(() => {
    guide = drafted()
    (ann, step_id) = (guide.tester("ann"), guide.step(1).id)
    simulate(only: [], () => {
      accepted = race([
        (ann.client, Server.walk.open(guide.id, step_id)),
        (guide.wren, Server.traffic.set_held(guide.id, step_id, true)),
      ])

      expect accepted[1] and ann.walk().place.status == if accepted[0] { :reading } else { :held }
      expect guide.signal(1).unseen_by.is_empty() == accepted[0]
    })
  })
}

test "a tester who opens a step as it's rewritten is unspoiled only if they got the new words" {
  play(() => {
    guide = drafted()
    ann = guide.tester("ann")
    simulate(only: [], () => {
      _ = tasks.map_index(2, i => if i == 0 { ann.open() } else { guide.rewrite(1, "Unzip") })
      has_new_words = ann.walk().open_step?.title == "Unzip"
      expect guide.signal(1).unspoiled.has("ann") == has_new_words
      ann.log(:worked)
      expect guide.signal(1).lamp == if has_new_words { :green } else { :dark }
    })
  })
}

test "passes that race a removal and a closing count only if they were accepted" {
  play(() => {
    guide = drafted()
    (ann, bo) = (guide.tester("ann"), guide.tester("bo"))
    ann.open()
    bo.open()
    racers = [
      (ann.client, ann.log_call(:worked)),
      (bo.client, bo.log_call(:worked)),
      (guide.wren, Server.testers.set_removed(guide.id, guide.tester_id("ann"), true)),
      (guide.wren, Server.guides.set_closed(guide.id, true)),
    ]

    simulate(only: [], () => {
      accepted = race(racers)
      passed_by = guide.signal(1).passed_by
      expect accepted[2] and accepted[3]
      expect (passed_by.has("ann"), passed_by.has("bo")) == (accepted[0], accepted[1])
    })
  })
}

test "a tester who opens a step as it's taken out is fresh for its return only if she was too late" {
  play(() => {
    guide = drafted(["Unpack"])
    (ann, step) = (guide.tester("ann"), guide.step(1))
    simulate(only: [], () => {
      accepted = race([
        (ann.client, Server.walk.open(guide.id, step.id)),
        (guide.wren, Server.steps.take_out(guide.id, Seen.of(step))),
      ])

      guide.add("Unpack")
      expect accepted[1] and guide.signal(1).unspoiled.is_empty() == accepted[0]
    })
  })
}

test "an update that races a tester is saved only if she's still fresh, as its preview said" {
  play(() => {
    guide = drafted(["Unpack"])
    ann = guide.tester("ann")
    racers = [
      (ann.client, Server.walk.open(guide.id, guide.step(1).id)),
      (guide.wren, applying(guide, "## Unpack\nUnzip it.")),
    ]

    simulate(only: [], () => {
      accepted = race(racers)
      expect accepted[0] and guide.signal(1).unspoiled == ["ann"]
      expect guide.step(1).version == if accepted[1] { 2 } else { 1 }
    })
  })
}

test "of two tabs that apply different drafts, just one does, and in full" {
  play(() => {
    guide = drafted(["Unpack", "Launch"])
    racers = [
      (guide.wren, applying(guide, markdown(["Launch", "Unpack", "Check"]))),
      (guide.wren, applying(guide, markdown(["Fetch", "Unpack"]))),
    ]

    simulate(only: [], () => {
      accepted = race(racers)
      expect accepted[0] != accepted[1]
      expect guide.titles().join(" ")
        == if accepted[0] { "Launch Unpack Check" } else { "Fetch Unpack" }
    })
  })
}

test "a tester who opens a step as it's split is fresh for its parts only if she got the first alone" {
  play(() => {
    (guide, ann, _) = configuring()
    racers = [
      (ann.client, Server.walk.open(guide.id, guide.step(2).id)),
      (guide.wren, splitting(guide)),
    ]

    simulate(only: [], () => {
      expect race(racers) == [true, true]
      is_fresh = ann.walk().open_step?.instructions == "Open the config."
      ann.log(:worked)
      ann.pass(1)
      expect guide.lamps()[1..3] == if is_fresh { [Lamp.green, :green] } else { [Lamp.dark, :blue] }
    })
  })
}

test "of two tabs that split one step, just one does, and in full" {
  play(() => {
    (guide, _, _) = configuring("One.\nTwo.\nThree.")
    racers = [1, 2].map(line => (copy guide.wren, splitting(guide, line: line)))
    simulate(only: [], () => {
      accepted = race(racers)
      expect accepted[0] != accepted[1] and guide.titles().size == 4
      expect [2, 3].map(number => guide.step(number).words.instructions).join("|")
        == if accepted[0] { "One.|Two.\nThree." } else { "One.\nTwo.|Three." }
    })
  })
}
