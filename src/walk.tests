import tasks
import server/scenarios { anonymous, kill, start }
import ./account { joined }
import ./journal
import ./main { play }
import ./scenes { drafted }
import ./testers

with scenarios

test "a tester is sent a step's words only once they've opened it, and in its turn" {
  play(() => {
    guide = drafted()
    ann = guide.tester("ann")
    expect ann.walk().open_step is none and ann.walk().step_count == 3
    expect ann.client.send(Server.walk.open(guide.id, guide.step(2).id)) fails e
      and e.message == "That isn't your next step."

    ann.open()
    expect ann.walk().open_step?.instructions == "How to Unpack."
    ann.log(:worked)
    expect ann.walk().place == Place { position: 1, status: :ready }
      and ann.walk().open_step is none
  })
}

test "a tester's log has their own entries, and nobody else's" {
  play(() => {
    guide = drafted()
    (ann, bo) = (guide.tester("ann"), guide.tester("bo"))
    ann.pass(1)
    bo.attempt(:helped, "Bo's note")
    ann.attempt(:guessed, "Ann's note")
    lines = ann.client.send(Server.journal.own(guide.id)).map(own => own.line)
    expect lines.map(line => "{line.title}: {line.note}") == ["Configure: Ann's note", "Unpack: "]
  })
}

test "the writer, a stranger and a removed tester can't walk the guide" {
  play(() => {
    guide = drafted()
    ann = guide.tester("ann")
    ann.open()
    logging = ann.log_call(:worked)
    guide.wren.send(Server.testers.set_removed(guide.id, guide.tester_id("ann"), true))
    for other in [copy guide.wren, joined("mal"), copy ann.client] {
      expect other.send(Server.walk.current(guide.id)) fails e and e.kind is :not_found
      expect other.send(Server.journal.own(guide.id)) fails e and e.kind is :not_found
      expect other.send(Server.walk.open(guide.id, guide.step(1).id)) fails e
        and e.kind is :not_found
      expect other.send(logging) fails e and e.kind is :not_found
    }

    expect anonymous().send(Server.walk.current(guide.id)) fails e and e.kind is :signed_out
  })
}

test "of several tabs that log the same try at once, just one does" {
  play(() => {
    simulate(only: [], () => {
      ann = drafted().tester("ann")
      ann.open()
      logging = ann.log_call(:stopped, "No such file.")
      replies = tasks.map_index(3, _ => ann.client.post_call(logging))
      expect replies.count(reply => reply.contains("moved on in another tab")) == 2
      expect ann.client.send(Server.journal.own(ann.id)).size == 1
    })
  })
}

test "an entry is saved once, even if the server crashes or its disk fails" {
  play(() => {
    ann = drafted().tester("ann")
    ann.open()
    (same_call, logging) = (ann.client.with_header("idempotency-key", "k1"), ann.log_call(:worked))
    _ = simulate(() => same_call.post_call(logging))
    same_call.send(logging)
    kill()
    start([])
    expect ann.client.send(Server.journal.own(ann.id)).size == 1 and ann.walk().place.position == 1
  })
}
