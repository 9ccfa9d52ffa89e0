// Starting a guide, and changing its title and briefing.
import calls { Edit }
import server/backend { Tx, User }
import ./access
import ./records { Briefing, Guide, Title }
import ./state { State }

pub data Details { title: Title, briefing: Briefing }

export mutation create(user: User, edit db: State, edit tx: Tx, details: Details) -> Text {
  id = tx.new_id()
  Details { title, briefing } = details
  db.guides.insert(id, Guide { writer: user.id, title, briefing, invitation: tx.new_id() })
  id
}

export query details(user: User, db: State, id: Text) -> Details {
  guide = access.written_guide(db, user, id)
  Details { title: guide.title, briefing: guide.briefing }
}

export mutation update(user: User, edit db: State, id: Text, change: Edit<Details>) -> Details {
  guide = access.written_guide(db, user, id)
  typed = change.over(Details { title: guide.title, briefing: guide.briefing })
  db.guides.put(id, Guide { ..guide, title: typed.title, briefing: typed.briefing })
  typed
}
