// The guides that someone writes, and those that they test.
import server/backend { User }
import ../share/lamp_colors { Lamp }
import ./access
import ./account
import ./board
import ./meaning { lamp_of }
import ./progress { Place }
import ./state { State }

pub data WrittenGuide {
  key id: Text,
  title: Text,
  is_sample: Bool,
  is_closed: Bool,
  lamps: List<Lamp>,
  tester_count: Int,
  waiting_count: Int,
}

pub data TestedGuide { key id: Text, title: Text, writer: Text, step_count: Int, place: Place }

export query written(user: User, db: State) -> List<WrittenGuide> {
  claim if succeeds {
    every card in result {
      db.guides.row(card.id) is some(saved)
        and saved.writer == user.id
        and card.lamps.size == saved.order.size
        and every i, lamp in card.lamps { lamp == lamp_of(db, card.id, saved.order[i]) }
    }
  }

  access.written_guides(db, user).map(((id, guide)) => {
    current = board.of(user, db, id)
    WrittenGuide {
      id,
      title: guide.title,
      is_sample: guide.is_sample,
      is_closed: guide.is_closed,
      lamps: current.signals.map(signal => signal.lamp),
      tester_count: current.testers.size,
      waiting_count: current.testers.count(tester => tester.is_waiting),
    }
  })
}

export query tested(user: User, db: State) -> List<TestedGuide> {
  open_guides = access.tested_guides(db, user).filter(((_, guide)) => not guide.is_closed)
  open_guides.map(((id, guide)) => TestedGuide {
    id,
    title: guide.title,
    writer: account.name_of(db, guide.writer),
    step_count: guide.order.size,
    place: progress.place(db, id, guide, user.id),
  })
}
