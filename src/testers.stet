// Who tests a guide: the link by which they join, and the writer's list of them.
import calls
import unicode
import server/backend { Tx, User }
import ./access
import ./account
import ./meaning { may_test }
import ./progress { Place }
import ./records { Guide, Tester }
import ./state { State }

// What someone who has the link is told before they join.
pub data Invitation { title: Text, writer: Text, step_count: Int, is_own: Bool, has_joined: Bool }

export query invitation(user: User, db: State, code: Text) -> Invitation {
  (id, guide) = access.invited_guide(db, user, code)
  Invitation {
    title: guide.title,
    writer: account.name_of(db, guide.writer),
    step_count: guide.order.size,
    is_own: guide.writer == user.id,
    has_joined: db.testers.has((id, user.id)),
  }
}

// Returns the guide's id. Joining again changes nothing.
export mutation join(user: User, edit db: State, code: Text) -> Text {
  claim if succeeds {
    (old db).guides.row(result)?.invitation == code and may_test(db, result, user.id)
  }

  (id, guide) = access.invited_guide(db, user, code)
  if guide.writer == user.id {
    fail calls.forbidden("You wrote this guide, so you can't test it.")
  }

  if not db.testers.has((id, user.id)) {
    db.testers.insert((id, user.id), Tester { name: account.name_of(db, user.id) })
  }

  id
}

pub data ListedTester {
  key id: Text,
  name: Text,
  is_removed: Bool,
  place: Place,
  is_waiting: Bool,  // Whether it's up to the writer to get them moving.
}

pub data Roster { code: Text, testers: List<ListedTester> }

export query roster(user: User, db: State, id: Text) -> Roster {
  guide = access.written_guide(db, user, id)
  Roster { code: guide.invitation, testers: listed(db, id, guide) }
}

// Everyone who has joined, in the order of their names.
pub fn listed(db: State, guide_id: Str, guide: Guide) -> List<ListedTester> {
  claim every it in result {
    db.testers.row((guide_id, it.id)) == Tester { name: it.name, is_removed: it.is_removed }
  }

  claim every user: Text {
    if db.testers.row((guide_id, user)) is not none { result.any(it => it.id == user) }
  }

  testers = db.testers.all().under(guide_id).to_list().map(((key, tester)) => {
    place = progress.place(db, guide_id, guide, key.1)
    is_waiting = match place.status {
      :held => true
      :stopped => not progress.has_unread_rewrite(db, guide_id, key.1, guide.order[place.position])
      else => false
    }

    ListedTester { id: key.1, name: tester.name, is_removed: tester.is_removed, place, is_waiting }
  })

  testers.sorted_by(tester => unicode.lower(tester.name))
}

pub fn name_of(db: State, guide_id: Str, tester_id: Str) -> Text {
  db.testers.get((guide_id, tester_id))?.name else panic("a tester's row is never removed")
}

// The old link stops working, and those who joined by it stay.
export mutation replace_link(user: User, edit db: State, edit tx: Tx, id: Text) {
  guide = access.written_guide(db, user, id)
  db.guides.put(id, Guide { ..guide, invitation: tx.new_id() })
}

// What they've seen and logged stays, so coming back doesn't make them a fresh reader.
export mutation set_removed(
  user: User,
  edit db: State,
  id: Text,
  tester_id: Text,
  is_removed: Bool,
) {
  _ = access.written_guide(db, user, id)
  tester = db.testers.get((id, tester_id)) else fail calls.not_found()
  db.testers.put((id, tester_id), Tester { ..tester, is_removed })
}
