// Starting a guide, and listing one's own.
import server/backend { Tx, User }
import ./access
import ./records { Briefing, Guide, Title }
import ./state { State }

pub data Details { title: Title, briefing: Briefing }
pub data WrittenGuide { key id: Text, title: Text }

export query written(user: User, db: State) -> List<WrittenGuide> {
  access.written_guides(db, user).map(((id, guide)) => WrittenGuide { id, title: guide.title })
}

export mutation create(user: User, edit db: State, edit tx: Tx, details: Details) -> Text {
  id = tx.new_id()
  db.guides.insert(id, Guide { writer: user.id, title: details.title, briefing: details.briefing })
  id
}
