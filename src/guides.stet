// Starting a guide, changing its title and briefing, and closing it.
import calls { Edit }
import server/backend { Tx, User }
import ./access
import ./records { Briefing, Guide, Title }
import ./state { State }

pub data Details { title: Title, briefing: Briefing }

export mutation create(user: User, edit db: State, edit tx: Tx, details: Details) -> Text {
  id = tx.new_id()
  Details { title, briefing } = details
  db.guides.insert(id, Guide { writer: user.id, title, briefing, invitation: tx.new_id() })
  id
}

export query details(user: User, db: State, id: Text) -> Details {
  guide = access.written_guide(db, user, id)
  Details { title: guide.title, briefing: guide.briefing }
}

export mutation update(user: User, edit db: State, id: Text, change: Edit<Details>) -> Details {
  guide = access.written_guide(db, user, id)
  typed = change.over(Details { title: guide.title, briefing: guide.briefing })
  db.guides.put(id, Guide { ..guide, title: typed.title, briefing: typed.briefing })
  typed
}

pub data Heading { title: Text, is_sample: Bool, is_closed: Bool }

export query heading(user: User, db: State, id: Text) -> Heading {
  guide = access.written_guide(db, user, id)
  Heading { title: guide.title, is_sample: guide.is_sample, is_closed: guide.is_closed }
}

// Nothing is lost by closing, so testers carry on from where they were if it's reopened.
export mutation set_closed(user: User, edit db: State, id: Text, is_closed: Bool) {
  guide = access.written_guide(db, user, id)
  db.guides.put(id, Guide { ..guide, is_closed })
}
