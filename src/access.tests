import calls { Edit, Seen }
import server/access_test { Customer }
import server/scenarios { TestClient, anonymous, checkpoint }
import server/two_worlds { Worlds }
import ./account { joined, mailed_code, signed_in }
import ./guides { Details }
import ./journal
import ./main { play }
import ./people { invited }
import ./preview
import ./scenes { Reader, TestGuide, drafted, markdown, words }
import ./reset
import ./split { splitting }
import ./steps { ListedStep, Words }
import ./testers
import ./traffic
import ./update { applying }
import ./walk

// This fails if a user can see or change what's another's, or use what's only for staff. It finds
// each export by itself.
test "each route keeps users apart" with scenarios {
  set_time_limit(5m)
  access_test.run(play, set_up_users, [
    :shared("/_calls/account/join"),
    :shared("/_calls/reset/*"),
    // It's for whoever has it.
    :shared_input("/_calls/testers/invitation /_calls/testers/join", "code"),
  ])
}

// The test above lets a `:shared` route send anything. This one plays a scene twice, changing only
// a secret, and fails if any route then sends an outsider something different.
test "only staff can tell what a member's email address is" with scenarios {
  set_time_limit(5m)
  two_worlds.run(play, worlds => {
    (guide, admin, (bo, _)) = (drafted(), signed_in("admin"), invited("bo"))
    guide.tester("cy").attempt(:stopped)
    _ = worlds.secretly_either(
      owner: admin,
      outsiders: [bo, anonymous()],
      () => admin.post_call(Server.people.invite("Ann", "ann@example.com", :member)),
      () => admin.post_call(Server.people.invite("Ann", "amy@example.com", :member)),
    )

    pry([bo, anonymous()], guide, "cy")
  })
}

test "a tester can't tell what another has logged" with scenarios {
  set_time_limit(5m)
  two_worlds.run(play, worlds => {
    guide = drafted()
    (ann, bo) = (guide.tester("ann"), guide.tester("bo"))
    bo.pass(2)
    ann.open()
    outsiders = [bo.client, signed_in("admin"), anonymous()]
    _ = worlds.secretly_either(
      owner: ann.client,
      outsiders: outsiders,
      () => ann.client.post_call(ann.log_call(:stopped, "There's no such file.")),
      () => ann.client.post_call(ann.log_call(:guessed, "I used sudo.")),
    )

    pry(outsiders, guide, "ann")  // Waving her on would only work in the world where she's stopped.
  })
}

test "a tester can't tell what a later step says" with scenarios {
  set_time_limit(5m)
  two_worlds.run(play, worlds => {
    guide = drafted()
    ann = guide.tester("ann")
    ann.pass(1)
    outsiders = [ann.client, joined("mal")]
    rewrite_secretly(edit worlds, guide, 3, outsiders)
    pry(outsiders, guide, "ann")
  })
}

test "a fresh reader can't tell what a step said before they opened it" with scenarios {
  set_time_limit(5m)
  two_worlds.run(play, worlds => {
    guide = drafted()
    ann = guide.tester("ann")
    rewrite_secretly(edit worlds, guide, 1, [ann.client])
    guide.rewrite(1, "Unzip")
    ann.attempt(:stopped)
    pry([ann.client], guide, "ann")
  })
}

// The claims allow every version between a tester's first and last, so only this covers it.
test "a tester can't tell what a step said between two wordings that they read" with scenarios {
  set_time_limit(5m)
  two_worlds.run(play, worlds => {
    guide = drafted()
    ann = guide.tester("ann")
    ann.attempt(:stopped)
    rewrite_secretly(edit worlds, guide, 1, [ann.client])
    guide.rewrite(1, "Unzip")
    ann.attempt(:stopped)
    pry([ann.client], guide, "ann")
  })
}

// Opening the rewrite is meant to tell, so the scene makes its own calls of `walk.open`.
test "a tester can't tell what a rewrite says until they open it" with scenarios {
  set_time_limit(5m)
  two_worlds.run(play, except: ["POST /_calls/walk/open"], worlds => {
    guide = drafted()
    (reading, stopped, past) = (guide.tester("ann"), guide.tester("bo"), guide.tester("cy"))
    reading.open()
    stopped.attempt(:stopped)
    past.pass(1)
    outsiders = [reading.client, stopped.client, past.client]
    rewrite_secretly(edit worlds, guide, 1, outsiders)
    pry(outsiders, guide, "bo")

    // Neither of these opens the rewrite: Ann keeps the words that she has, and Cy is in step 2.
    reading.open()
    past.open()
    expect past.client.send(Server.walk.open(guide.id, guide.step(1).id)) fails _
    reading.log(:worked)
  })
}

test "a removed tester is sent no note, not even their own" with scenarios {
  set_time_limit(5m)
  two_worlds.run(play, worlds => {
    guide = drafted()
    ann = guide.tester("ann")
    ann.open()
    _ = worlds.secretly_either(
      owner: guide.wren,
      outsiders: [ann.client],
      () => ann.client.post_call(ann.log_call(:guessed, "I used sudo.")),
      () => ann.client.post_call(ann.log_call(:guessed, "I used doas.")),
    )

    guide.set_removed("ann", true)
    pry([ann.client], guide, "ann")
  })
}

test "a stranger can't tell that a guide exists" with scenarios {
  set_time_limit(5m)
  two_worlds.run(play, worlds => {
    guide = drafted()
    ann = guide.tester("ann")
    ann.attempt(:stopped)
    outsiders = [ann.client, signed_in("admin"), anonymous()]
    _ = worlds.secretly(
      owner: guide.wren,
      outsiders: outsiders,
      () => guide.wren.post_call(Server.guides.create(Details { title: "Osprey", briefing: "" })),
    )

    pry(outsiders, guide, "ann")
  })
}

// Gives a step different words in each world.
fn rewrite_secretly(edit worlds: Worlds, guide: TestGuide, number: Int, outsiders: [TestClient]) {
  step = guide.step(number)
  _ = worlds.secretly_either(
    owner: guide.wren,
    outsiders: outsiders,
    () => guide.wren.post_call(
      Server.steps.rewrite(guide.id, step.id, Edit.of(step.words, words("Reboot")))
    ),
    () => guide.wren.post_call(
      Server.steps.rewrite(guide.id, step.id, Edit.of(step.words, words("Log in")))
    ),
  )
}

// Has each outsider send the calls whose arguments two_worlds can't make up. They also guess at
// the secret words, since a refusal of a stale screen could say whether the guess was right.
fn pry(outsiders: [TestClient], guide: TestGuide, tester: Str) {
  (tester_id, listed) = (guide.tester_id(tester), guide.wren.send(Server.steps.list(guide.id)))
  for outsider in outsiders {
    for step in listed {
      _ = outsider.post_call(Server.traffic.wave_on(guide.id, tester_id, step.id))
      _ = outsider.post_call(Server.journal.history(guide.id, step.id, 40))
      guess = words("Reboot")
      _ = outsider.post_call(Server.steps.rewrite(guide.id, step.id, Edit.of(guess, guess)))
      guessed = Seen.of(ListedStep { id: step.id, version: 2, words: guess })
      _ = outsider.post_call(Server.steps.take_out(guide.id, guessed))
      _ = outsider.post_call(Server.split.save(guide.id, guessed, 1, "Reboot"))
    }

    _ = outsider.post_call(Server.steps.add_draft(guide.id, "# Reboot\nHow to Reboot."))
    _ = outsider.post_call(Server.preview.of(guide.id, "# Reboot\nHow to Reboot.", []))
    _ = outsider.post_call(applying(guide, "# Reboot\nHow to Reboot."))
  }

  // It only learns a route's arguments from a call that works.
  (_, since) = (joined("fay"), checkpoint())
  anonymous().send(Server.reset.send_link("fay@example.com"))
  anonymous().send(Server.reset.set_password(mailed_code("fay", since), "another-password"))
}

// List what a lower role may use after `except`, so that a route that's added later is refused too.
const only_for_admins = """
  /_calls/people/* except /_calls/people/list /_calls/people/invite /_calls/people/withdraw
  /_calls/people/set_disabled
  """

// This is called for each of two customers, on one server. A customer is a writer and a tester.
fn set_up_users(name: Str) -> Customer {
  (signed_out, admin) = (joined("old-{name}"), signed_in("admin"))
  expect signed_out.post("/_calls/sign_out", "").status() == 204
  ((clerk, _), (leaver, leaver_id)) =
    (invited("clerk-{name}", :staff), invited("left-{name}", :staff))
  Customer {
    people: writer_and_tester(name),
    staff: [copy admin, copy clerk],
    staff_only: ["/_calls/people/*"],
    refused: [(signed_out, "/_calls/account/my_name"), (clerk, only_for_admins)],
    leavers: [(leaver, admin.new_call(Server.people.set_disabled(leaver_id, true)))],
  }
}

// Sends each call that the test can't make up by itself.
fn writer_and_tester(name: Str) -> List<TestClient> {
  guide = drafted(["Unpack {name}", "Configure {name}", "Launch {name}"], writer: name)
  guide.wren.send(Server.steps.move(guide.id, guide.step(3).id, guide.step(2).id))
  guide.wren.send(Server.steps.add_draft(guide.id, "# Check {name}\nLook at it."))
  guide.wren.send(Server.steps.add(guide.id, Words { title: "Fetch {name}", instructions: "A\nB" }))
  guide.wren.send(splitting(guide, number: 5, line: 1, title: "Verify {name}"))
  titles = guide.titles()
  guide.wren.send(applying(guide, markdown(titles.map(it => it[..])) + "# Stop {name}\nStop it."))

  tester = guide.tester("tester-{name}")
  tester_id = guide.tester_id("tester-{name}")
  guide.wren.send(Server.testers.set_removed(guide.id, tester_id, false))
  tester.attempt(:stopped, "A note by {name}")
  guide.wren.send(Server.traffic.wave_on(guide.id, tester_id, guide.step(1).id))
  tester.attempt(:stopped, "Another note by {name}")

  // They swap parts for a second guide, so that the writer has one to test.
  id = tester.client.send(Server.guides.create(Details { title: "By {name}", briefing: "" }))
  tester.client.send(Server.steps.add(id, words("Begin {name}")))
  _ = guide.wren.send(Server.testers.join(tester.client.send(Server.testers.roster(id)).code))
  Reader { client: guide.wren, id }.attempt(:stopped, "A third note by {name}")
  [guide.wren, tester.client]
}
