// Who may see and do what. Queries and mutations get their rows from these functions, and don't
// test the user themselves.
import server/backend { User }
import ./records { Guide }
import ./state { State }

// The guides that `user` writes, by id, with the newest first.
pub fn written_guides(db: State, user: User) -> List<(Text, Guide)> {
  db.guides.all_with_key(it => it.writer, user.id).to_list().reversed()
}
