// Updates a guide from its revised draft.
import calls
import server/backend { Tx, User }
import ./access
import ./drafting
import ./pairing { Choice }
import ./preview { Section, Stamp, wording_of }
import ./records { Guide }
import ./state { State }

// It previews the draft again, and carries that out if it's the preview that the writer has `seen`.
export mutation apply(
  user: User,
  edit db: State,
  edit tx: Tx,
  id: Text,
  draft: Text,
  choices: List<Choice>,
  seen: Stamp,
) {
  shown = preview.of(user, db, id, draft, choices)
  if shown.stamp.steps != seen.steps {
    fail calls.invalid("The steps' words or order have changed since your preview.")
  }

  if shown.refusal is some(reason) { fail calls.invalid(reason) }
  if shown.stamp.effects != seen.effects {
    fail calls.invalid(
      "The lamps or fresh readers that this affects have changed since your preview."
    )
  }

  if shown.has_changes { carry_out(edit db, edit tx, user, id, shown.sections) }
}

// New steps come last, so that they're matched and counted against what the rest has left.
fn carry_out(edit db: State, edit tx: Tx, user: User, id: Text, sections: [Section]) {
  guide = access.written_guide(db, user, id)
  db.guides.put(id, Guide { ..guide, order: sections.filter_map(section => section.step_id()) })
  for section in sections {
    if section.fate is :rewritten(step_id, _, _) {
      drafting.rewrite(edit db, id, step_id, wording_of(section.words))
    }
  }

  added = sections.filter(it => it.fate is :new(_)).map(it => wording_of(it.words))
  new_ids = drafting.add_steps(edit db, edit tx, user, id, added)
  db.guides.put(id, Guide { ..guide, order: in_draft_order(sections, new_ids) })
}

fn in_draft_order(sections: [Section], new_ids: [Text]) -> List<Text> {
  var order = List<Text>(), used = 0
  for section in sections {
    match section.fate {
      :unchanged(step_id) | :rewritten(step_id, _, _) => order.push(step_id)
      :new(_) => {
        order.push(new_ids[used])
        used += 1
      }
      :left_out => {}
    }
  }

  order
}
