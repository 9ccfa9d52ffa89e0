// The writer's list of steps, and what they do to it.
import calls { Edit, Seen }
import unicode
import server/backend { Tx, User }
import server/private_rows { Private }
import ./access
import ./drafting
import ./meaning { current_words, is_in_guide, is_let_in, lamp_of }
import ./outline
import ./records { Guide, Instructions, Title, Wording }
import ./state { State }
import ./validity { is_valid }

// What the writer's page gets and sends for a step. It can't be a `Wording`, since that's a saved
// row, and any field that was added to it could then be read and set from the page.
pub data Words { title: Title, instructions: Instructions }

// Code only converts by these two. Claims spell the fields out, so that they'd catch a slip here.
pub fn Words.of(saved: Wording) -> Words {
  Words { title: saved.title, instructions: saved.instructions }
}

pub fn Words.to_wording(self) -> Wording { Wording { title: @title, instructions: @instructions } }

pub data ListedStep { key id: Text, version: Int, words: Words }

export query list(user: User, db: State, id: Text) -> List<ListedStep> {
  claim if succeeds {
    every step in result { is_in_guide(db, id, step.id) }
  }

  guide = access.written_guide(db, user, id)
  guide.order.map(step_id => listed(db, user, id, guide, step_id))
}

pub fn listed(db: State, user: User, guide_id: Str, guide: Guide, step_id: Str) -> ListedStep {
  proved require is_let_in(db, guide_id, user.id)

  if not guide.order.has(step_id) { fail calls.not_found("That step has been taken out.") }
  step = db.steps.get((guide_id, step_id)) else panic("each step in a guide's order is saved")
  words = Words.of(access.wording(db, user, guide_id, step_id, step.version))
  ListedStep { id: step_id, version: step.version, words }
}

export mutation add(user: User, edit db: State, edit tx: Tx, id: Text, words: Words) {
  _ = access.written_guide(db, user, id)
  _ = drafting.add_steps(edit db, edit tx, user, id, [words.to_wording()])
}

// Adds all of a Markdown draft's steps, or none of them.
export mutation add_draft(user: User, edit db: State, edit tx: Tx, id: Text, draft: Text) {
  _ = access.written_guide(db, user, id)
  _ = drafting.add_steps(edit db, edit tx, user, id, outline.steps_in(draft))
}

// Saving the same words again makes no new version, since that would clear the lamp for nothing.
export mutation rewrite(
  user: User,
  edit db: State,
  id: Text,
  step_id: Text,
  change: Edit<Words>,
) -> Words {
  // No other lamp changes, in this guide or any other.
  claim every key: (Text, Text) {
    key == (id, step_id) or lamp_of(db, key.0, key.1) == lamp_of(old db, key.0, key.1)
  }

  // Only new words clear this one, and then they're what the step says.
  claim if succeeds and is_valid(old db) {
    current_words(old db, id, step_id) is some(was)
      and change.over(Words { title: was.title, instructions: was.instructions }) returns sent
      and if unicode.trim(sent.title) == unicode.trim(was.title)
          and unicode.trim(sent.instructions) == unicode.trim(was.instructions) {
            identical(db, old db)
          } else {
            lamp_of(db, id, step_id) is :dark
              and db.steps.row((id, step_id)) is some(now)
              and db.wordings.row((id, step_id, now.version))
                == Private(id, Wording { title: sent.title, instructions: sent.instructions })
          }
  }

  guide = access.written_guide(db, user, id)
  saved = listed(db, user, id, guide, step_id).words
  typed = change.over(saved)
  if unicode.trim(typed.title) == unicode.trim(saved.title)
      and unicode.trim(typed.instructions) == unicode.trim(saved.instructions) {
    return saved
  }

  drafting.rewrite(edit db, id, step_id, typed.to_wording())
  typed
}

// Puts a step in front of the step `before`, or else at the end.
export mutation move(user: User, edit db: State, id: Text, step_id: Text, before: Text?) {
  var guide = access.written_guide(db, user, id)
  from = guide.order.find(step_id) else fail steps_have_changed()
  moved = guide.order.remove(from)
  to = match before {
    some(next) => guide.order.find(next) else fail steps_have_changed()
    none => guide.order.size
  }

  guide.order.insert(to, moved)
  db.guides.put(id, guide)
}

fn steps_have_changed() -> calls.CallError {
  calls.invalid("The steps have changed since you saw them, so nothing was moved.")
}

// Its wordings and entries stay in the log.
export mutation take_out(user: User, edit db: State, id: Text, seen: Seen<ListedStep>) {
  var guide = access.written_guide(db, user, id)
  step_id = seen.value.id
  seen.check_unchanged(listed(db, user, id, guide, step_id))
  guide.order.retain(other => other != step_id)
  db.guides.put(id, guide)
}
