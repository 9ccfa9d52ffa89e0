// The tests that `State.rules` puts every change through. Each compares the State `before` a change
// that `user` made with the State `after` it.
import ./state { State }

pub fn only_writer_changes_guide(before: State, after: State, user: Str) -> Bool {
  after.guides.all_changes(before.guides, (_, old_guide, new_guide) => {
    new_guide?.writer == user and (old_guide is none or old_guide?.writer == user)
  })
    and after.steps.all_changes(before.steps, (key, _, _) => is_writer(after, key.0, user))
    and after.wordings.all_changes(before.wordings, (key, _, _) => is_writer(after, key.0, user))
}

pub fn wordings_are_kept(before: State, after: State) -> Bool {
  after.wordings.all_old_rows(before.wordings, _ => false)
}

// Going back to an old version would bring back its lamp, and make its readers fresh again.
pub fn versions_only_go_up(before: State, after: State) -> Bool {
  after.steps.all_changes(before.steps, (key, old_step, new_step) => {
    step = new_step else return false
    old_version = old_step?.version else 0
    step.version == old_version
      or (step.version > old_version and after.wordings.has((key.0, key.1, step.version)))
  })
}

fn is_writer(db: State, guide_id: Str, user: Str) -> Bool {
  db.guides.get(guide_id)?.writer == user
}
