// Finds who already knows a new step. It matches each older step of its guide that somebody has
// seen, and that has ever had its title.
import calls
import unicode
import server/backend { User }
import ../share/titles { title_key }
import ./access
import ./meaning { has_had_title, has_seen, is_let_in }
import ./state { State }

// A title that a step has had. `key` is its `title_key`, which is what's compared.
pub data PastTitle { step_id: Text, title: Text, key: Text }

// One for each wording in the guide, even of a step that's out. Each step's newest comes last.
pub fn past_titles(db: State, user: User, guide_id: Text) -> List<PastTitle> {
  proved require is_let_in(db, guide_id, user.id)
  claim if succeeds {
    every step_id: Text {
      every key: Text {
        has_had_title(db, guide_id, step_id, key) == is_among(result, step_id, key)
      }
    }
  }

  db.wordings.all().under(guide_id).keys().map(((_, step_id, version)) => {
    title = access.wording(db, user, guide_id, step_id, version).title
    PastTitle { step_id, key: title_key(title), title }
  })
}

spec fn is_among(past: [PastTitle], step_id: Text, key: Text) -> Bool {
  any it in past { it.step_id == step_id and it.key == key }
}

// Returns everyone who has seen a step that this title matches. It refuses the title if such a step
// is still in the guide, unless it's `leaving`.
pub fn old_readers(
  db: State,
  guide_id: Text,
  past: [PastTitle],
  title: Text,
  leaving: [Text] = [],
) -> Set<Text> {
  claim if succeeds {
    every tester: Text {
      result.has(tester) == any step_id: Text {
        is_among(past, step_id, title_key(title)) and has_seen(db, guide_id, tester, step_id)
      }
    }
  }

  guide = db.guides.get(guide_id) else fail calls.not_found()
  key = title_key(title)
  var found = Set<Text>()
  matched = Set.of(past.filter(it => it.key == key).map(it => it.step_id))
  prove every step_id: Text { matched.has(step_id) == is_among(past, step_id, key) }
  for step_id in matched {
    invariant every tester: Text {
      found.has(tester)
        == any done in matched { not _rest.has(done) and has_seen(db, guide_id, tester, done) }
    }

    readers = readers_of(db, guide_id, step_id)
    if not readers.is_empty()
        and not leaving.has(step_id)
        and guide.order.find(step_id) is some(position) {
      fail refusal(position + 1, past.filter(it => it.step_id == step_id), title)
    }

    found.extend(readers)
  }

  found
}

pub fn readers_of(db: State, guide_id: Text, step_id: Text) -> List<Text> {
  claim every tester: Text {
    result.has(tester) == has_seen(db, guide_id, tester, step_id)
  }

  opened = db.sightings.all_with_key(it => it.step, (guide_id, step_id)).keys()
  carried_over = db.old_readers.all().under((guide_id, step_id)).keys()
  prove every key in opened { (key.0, key.2) == (guide_id, step_id) }
  prove every key in carried_over { (key.0, key.1) == (guide_id, step_id) }
  opened.map(key => key.1) + carried_over.map(key => key.2)
}

// `titles` are those of the step that's in the way.
fn refusal(number: Int, titles: [PastTitle], typed: Str) -> calls.CallError {
  current = titles.last() else panic("it matched by one of them")
  is_renamed = current.key != title_key(typed)
  once = if is_renamed { ", which was once “{unicode.trim(typed)}”" } else { "" }
  step = "step {number}, “{unicode.trim(current.title)}”{once}"
  calls.invalid("Someone has already seen {step}. Rewrite that step, or choose another title.")
}
