import calls { Edit }
import server/access_test { Customer }
import server/scenarios { TestClient, anonymous }
import server/two_worlds
import ./account { joined, signed_in }
import ./guides { Details }
import ./main { play }
import ./people { invited }
import ./scenes { Reader, drafted, words }
import ./steps
import ./testers
import ./traffic

// This fails if a user can see or change what's another's, or use what's only for staff. It finds
// each export by itself.
test "each route keeps users apart" with scenarios {
  set_time_limit(5m)
  access_test.run(play, set_up_users, [
    :shared("/_calls/account/join"),
    :shared("/_calls/reset/*"),
    // It's for whoever has it.
    :shared_input("/_calls/testers/invitation /_calls/testers/join", "code"),
  ])
}

// The test above lets a `:shared` route send anything. This one plays a scene twice, changing only
// a secret, and fails if any route then sends an outsider something different.
test "only staff can tell what a member's email address is" with scenarios {
  set_time_limit(5m)
  two_worlds.run(play, worlds => {
    (admin, (bo, _)) = (signed_in("admin"), invited("bo"))
    _ = worlds.secretly_either(
      owner: admin,
      outsiders: [bo, anonymous()],
      () => admin.post_call(Server.people.invite("Ann", "ann@example.com", :member)),
      () => admin.post_call(Server.people.invite("Ann", "amy@example.com", :member)),
    )
  })
}

test "a tester can't tell what another has logged" with scenarios {
  set_time_limit(5m)
  two_worlds.run(play, worlds => {
    guide = drafted()
    (ann, bo) = (guide.tester("ann"), guide.tester("bo"))
    bo.pass(2)
    ann.open()
    _ = worlds.secretly_either(
      owner: ann.client,
      outsiders: [bo.client, signed_in("admin"), anonymous()],
      () => ann.client.post_call(ann.log_call(:stopped, "There's no such file.")),
      () => ann.client.post_call(ann.log_call(:guessed, "I used sudo.")),
    )
  })
}

test "a tester can't tell what a later step says" with scenarios {
  set_time_limit(5m)
  two_worlds.run(play, worlds => {
    guide = drafted()
    ann = guide.tester("ann")
    ann.pass(1)
    later = guide.step(3)
    _ = worlds.secretly_either(
      owner: guide.wren,
      outsiders: [ann.client, joined("mal")],
      () => guide.wren.post_call(
        Server.steps.rewrite(guide.id, later.id, Edit.of(later.words, words("Reboot")))
      ),
      () => guide.wren.post_call(
        Server.steps.rewrite(guide.id, later.id, Edit.of(later.words, words("Log in")))
      ),
    )
  })
}

// List what a lower role may use after `except`, so that a route that's added later is refused too.
const only_for_admins = """
  /_calls/people/* except /_calls/people/list /_calls/people/invite /_calls/people/withdraw
  /_calls/people/set_disabled
  """

// This is called for each of two customers, on one server. A customer is a writer and a tester.
fn set_up_users(name: Str) -> Customer {
  (signed_out, admin) = (joined("old-{name}"), signed_in("admin"))
  expect signed_out.post("/_calls/sign_out", "").status() == 204
  ((clerk, _), (leaver, leaver_id)) =
    (invited("clerk-{name}", :staff), invited("left-{name}", :staff))
  Customer {
    people: writer_and_tester(name),
    staff: [copy admin, copy clerk],
    staff_only: ["/_calls/people/*"],
    refused: [(signed_out, "/_calls/account/my_name"), (clerk, only_for_admins)],
    leavers: [(leaver, admin.new_call(Server.people.set_disabled(leaver_id, true)))],
  }
}

// Sends each call that the test can't make up by itself.
fn writer_and_tester(name: Str) -> List<TestClient> {
  guide = drafted(["Unpack {name}", "Configure {name}", "Launch {name}"], writer: name)
  guide.wren.send(Server.steps.move(guide.id, guide.step(3).id, guide.step(2).id))
  guide.wren.send(Server.steps.add_draft(guide.id, "# Check {name}\nLook at it."))

  tester = guide.tester("tester-{name}")
  tester_id = guide.tester_id("tester-{name}")
  guide.wren.send(Server.testers.set_removed(guide.id, tester_id, false))
  tester.attempt(:stopped, "A note by {name}")
  guide.wren.send(Server.traffic.wave_on(guide.id, tester_id, guide.step(1).id))
  tester.attempt(:stopped, "Another note by {name}")

  // They swap parts for a second guide, so that the writer has one to test.
  id = tester.client.send(Server.guides.create(Details { title: "By {name}", briefing: "" }))
  tester.client.send(Server.steps.add(id, words("Begin {name}")))
  _ = guide.wren.send(Server.testers.join(tester.client.send(Server.testers.roster(id)).code))
  Reader { client: guide.wren, id }.attempt(:stopped, "A third note by {name}")
  [guide.wren, tester.client]
}
