// Splits a step in two.
import calls { Seen }
import server/backend { Tx, User }
import ../share/cuts { Parts }
import ./access
import ./drafting
import ./matching
import ./records { Guide, Instructions, Step, Title, Wording }
import ./state { State }
import ./steps { ListedStep }

// The second part gets `title`, and begins at `line` of the step's instructions, counting from 0.
export mutation save(
  user: User,
  edit db: State,
  edit tx: Tx,
  id: Text,
  seen: Seen<ListedStep>,
  line: Int,
  title: Text,
) {
  guide = access.written_guide(db, user, id)
  step = steps.listed(db, user, id, guide, seen.value.id)
  seen.check_unchanged(
    step,
    message: "That step has been rewritten since your screen showed it, so it wasn't split.",
  )

  if guide.order.size >= drafting.max_steps {
    fail calls.invalid("A guide can have up to {drafting.max_steps} steps, and this one is full.")
  }

  Parts { first, second } = cuts.parts(step.words.instructions, line)
    else fail calls.invalid("The second part can't begin at that line.", field: "line")
  first_part = Wording { title: step.words.title, instructions: as_instructions(first) }
  second_part = Wording { title: checked_title(title), instructions: as_instructions(second) }
  save_parts(edit db, edit tx, user, id, step.id, first_part, second_part)
}

fn as_instructions(part: Text) -> Instructions {
  Instructions.of(part) else panic("a part isn't blank, and is shorter than its step")
}

fn checked_title(typed: Text) -> Title {
  if typed.is_blank() {
    fail calls.invalid("Enter a title for the second part.", field: "title")
  }

  Title.of(typed) else fail calls.invalid("Enter a title of up to 120 characters.", field: "title")
}

fn save_parts(
  edit db: State,
  edit tx: Tx,
  user: User,
  id: Text,
  step_id: Text,
  first: Wording,
  second: Wording,
) {
  guide = access.written_guide(db, user, id)
  position = guide.order.find(step_id) else panic("the step is in the guide")
  step = db.steps.get((id, step_id)) else panic("each step in a guide's order is saved")

  // Whoever has seen the step has read both parts, so a new title doesn't make them fresh.
  readers = matching.readers_of(db, id, step_id)
  second_id = drafting.add_steps(edit db, edit tx, user, id, [second], known_to: readers)[0]
  db.steps.put((id, second_id), Step { version: 1, is_held: step.is_held })
  drafting.rewrite(edit db, id, step_id, first)

  var order = guide.order
  order.insert(position + 1, second_id)
  db.guides.put(id, Guide { ..guide, order })
}
