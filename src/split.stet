// Splits a step in two.
import calls { Seen }
import server/backend { Tx, User }
import ../share/cuts { Parts }
import ./access
import ./drafting { only_revises }
import ./matching
import ./meaning {
  current_words, has_seen, is_fresh, is_untouched, lamp_of, makes_nobody_fresh_again,
}
import ./records { Guide, Instructions, Step, Title, Wording }
import ./state { State }
import ./steps { ListedStep }
import ./validity { is_valid }

// The second part gets `title`, and begins at `line` of the step's instructions, counting from 0.
export mutation save(
  user: User,
  edit db: State,
  edit tx: Tx,
  id: Text,
  seen: Seen<ListedStep>,
  line: Int,
  title: Text,
) {
  spec step_id = seen.value.id
  claim if succeeds { (old db).guides.row(id)?.writer == user.id }
  claim if succeeds {
    (old db).steps.row((id, step_id))?.version == seen.value.version
  }

  claim if succeeds {
    (old db).guides.row(id) is some(was) and was.order.size < 100
  }

  claim if succeeds and is_valid(old db) { is_valid(db) }
  claim if succeeds {
    makes_nobody_fresh_again(old db, db) and only_revises(old db, db, id)
  }

  // What's saved is what the page's preview works out from the words on its screen.
  claim if succeeds and is_valid(old db) {
    current_words(old db, id, step_id) is some(was)
      and was.instructions == seen.value.words.instructions
      and cuts.parts(was.instructions, line) is some(parts)
      and cuts.loses_no_word(was.instructions, parts.first, parts.second)
      and any second_id: Text {
        is_split(old db, db, id, (step_id, second_id))
          and says(db, id, step_id, was.title, parts.first)
          and says(db, id, second_id, title, parts.second)
      }
  }

  guide = access.written_guide(db, user, id)
  step = steps.listed(db, user, id, guide, seen.value.id)
  seen.check_unchanged(
    step,
    message: "That step has been rewritten since your screen showed it, so it wasn't split.",
  )

  if guide.order.size >= drafting.max_steps {
    fail calls.invalid("A guide can have up to {drafting.max_steps} steps, and this one is full.")
  }

  Parts { first, second } = cuts.parts(step.words.instructions, line)
    else fail calls.invalid("The second part can't begin at that line.", field: "line")
  first_part = Wording { title: step.words.title, instructions: as_instructions(first) }
  second_part = Wording { title: checked_title(title), instructions: as_instructions(second) }
  second_id = save_parts(edit db, edit tx, user, id, step.id, first_part, second_part)

  // This tells the prover which step is the second part.
  prove says(db, id, step_id, first_part.title, first_part.instructions)
    and says(db, id, second_id, second_part.title, second_part.instructions)
}

spec fn says(db: State, id: Text, step_id: Text, title: Text, instructions: Text) -> Bool {
  current_words(db, id, step_id) is some(words)
    and words.title == title
    and words.instructions == instructions
}

// `ids` are those of the step and of its second part, here and below.
spec fn is_split(was: State, now: State, id: Text, ids: (Text, Text)) -> Bool {
  are_in_place(was, now, id, ids)
    and have_next_versions(was, now, id, ids)
    and need_fresh_readers(was, now, id, ids)
    and leaves_others_alone(was, now, id, ids)
}

spec fn are_in_place(was: State, now: State, id: Text, ids: (Text, Text)) -> Bool {
  was.guides.row(id) is some(before)
    and before.order.find(ids.0) is some(at)
    and now.guides.row(id) is some(after)
    and after.order == before.order[..at + 1] + [ids.1] + before.order[at + 1..]
}

// Both also have the step's hold.
spec fn have_next_versions(was: State, now: State, id: Text, ids: (Text, Text)) -> Bool {
  was.steps.row((id, ids.0)) is some(step)
    and now.steps.row((id, ids.0)) is some(first)
    and (first.version, first.is_held) == (step.version + 1, step.is_held)
    and was.steps.row((id, ids.1)) is none
    and now.steps.row((id, ids.1)) == Step { version: 1, is_held: step.is_held }
}

// Both lamps are dark, and nobody who had seen the step can turn either green.
spec fn need_fresh_readers(was: State, now: State, id: Text, ids: (Text, Text)) -> Bool {
  lamp_of(now, id, ids.0) is :dark and lamp_of(now, id, ids.1) is :dark and every tester: Text {
    if has_seen(was, id, tester, ids.0) {
      not is_fresh(now, id, tester, ids.0) and not is_fresh(now, id, tester, ids.1)
    }
  }
}

// That's every step that had been written, in this guide or any other.
spec fn leaves_others_alone(was: State, now: State, id: Text, ids: (Text, Text)) -> Bool {
  every key: (Text, Text) {
    if key != (id, ids.0) and current_words(was, key.0, key.1) is not none {
      is_untouched(was, now, key.0, key.1)
    }
  }
}

fn as_instructions(part: Text) -> Instructions {
  Instructions.of(part) else panic("a part isn't blank, and is shorter than its step")
}

fn checked_title(typed: Text) -> Title {
  if typed.is_blank() {
    fail calls.invalid("Enter a title for the second part.", field: "title")
  }

  Title.of(typed) else fail calls.invalid("Enter a title of up to 120 characters.", field: "title")
}

// Returns the second part's id.
fn save_parts(
  edit db: State,
  edit tx: Tx,
  user: User,
  id: Text,
  step_id: Text,
  first: Wording,
  second: Wording,
) -> Text {
  claim if succeeds and is_valid(old db) { is_valid(db) }
  claim if succeeds {
    makes_nobody_fresh_again(old db, db) and only_revises(old db, db, id)
  }

  claim if succeeds and is_valid(old db) { is_split(old db, db, id, (step_id, result)) }
  claim if succeeds {
    current_words(db, id, step_id) == first and current_words(db, id, result) == second
  }

  guide = access.written_guide(db, user, id)
  position = guide.order.find(step_id) else panic("the step is in the guide")
  step = db.steps.get((id, step_id)) else panic("each step in a guide's order is saved")

  // Whoever has seen the step has read both parts, so a new title doesn't make them fresh.
  readers = matching.readers_of(db, id, step_id)
  second_id = drafting.add_steps(edit db, edit tx, user, id, [second], known_to: readers)[0]
  prove current_words(db, id, second_id) == second
  prove db.steps.differs_only_at(old db.steps, (id, second_id))

  db.steps.put((id, second_id), Step { version: 1, is_held: step.is_held })
  prove only_revises(old db, db, id) and if is_valid(old db) { is_valid(db) }

  drafting.rewrite(edit db, id, step_id, first)
  prove current_words(db, id, step_id) == first and current_words(db, id, second_id) == second
  prove only_revises(old db, db, id)

  spec order_before = guide.order
  var order = guide.order
  order.insert(position + 1, second_id)
  prove every other in order { other == second_id or order_before.has(other) }
  db.guides.put(id, Guide { ..guide, order })

  // `is_split` is too large to prove in one piece.
  prove are_in_place(old db, db, id, (step_id, second_id))
  prove have_next_versions(old db, db, id, (step_id, second_id))
  prove if is_valid(old db) { need_fresh_readers(old db, db, id, (step_id, second_id)) }
  prove leaves_others_alone(old db, db, id, (step_id, second_id))
  second_id
}
