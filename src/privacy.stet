// Proves that what a tester is sent doesn't depend on anyone else's note, or on a wording from
// before the first that they opened or after the last. It also proves that the writer's screens are
// only the writer's. Nothing runs this code.
import calls { CallError }
import error
import server/backend { User }
import server/private_rows { Private }
import ./board
import ./guides
import ./home { TestedGuide }
import ./journal { OwnLine }
import ./pairing { Choice }
import ./preview
import ./records { Note, Wording }
import ./state { State }
import ./steps
import ./testers { Invitation }
import ./walk { Walk }

// The queries about a guide that aren't only for its writer. Add a case for each new one.
pub type Query = walk(id: Text) | own_log(id: Text) | tested | invitation(code: Text)

type Reply =
  | walk(Walk)
  | own_log(List<OwnLine>)
  | tested(List<TestedGuide>)
  | invitation(Invitation)
  | refused(CallError)
  | failed(error.Error)

fn reply_to(db: State, user: User, query: Query) -> Reply {
  {
    match query {
      :walk(id) => Reply.walk(walk.current(user, db, id))
      :own_log(id) => Reply.own_log(journal.own(user, db, id))
      :tested => Reply.tested(home.tested(user, db))
      :invitation(code) => Reply.invitation(testers.invitation(user, db, code))
    }
  } catch failure {
    match failure {
      CallError(refusal) => :refused(refusal)
      error.Error(fault) => :failed(fault)
    }
  }
}

// That covers a later step, a rewrite that they haven't opened, and a wording from before they
// first looked.
pub fn unopened_words_change_no_reply(
  edit db: State,
  user: User,
  query: Query,
  key: (Text, Text, Int),
  other_words: Wording,
) -> ProofOnly<Bool> fails nothing {
  claim result

  (guide_id, step_id, version) = key
  has_opened = db.sightings.get((guide_id, user.id, step_id)) is some(seen)
    and seen.first_version <= version <= seen.version
  if has_opened or db.guides.get(guide_id)?.writer == user.id { return proof_only(true) }

  before = reply_to(db, user, query)
  db.wordings.put(key, Private(guide_id, other_words))
  after = reply_to(db, user, query)
  prove identical(before, after) by { cases query }
  proof_only(identical(before, after))
}

pub fn others_notes_change_no_reply(
  edit db: State,
  user: User,
  query: Query,
  key: (Text, Text),
  other_note: Note,
) -> ProofOnly<Bool> fails nothing {
  claim result

  author = (db.notes.get(key) else return proof_only(true)).owner
  if author == user.id or db.guides.get(key.0)?.writer == user.id { return proof_only(true) }

  before = reply_to(db, user, query)
  db.notes.put(key, Private(author, other_note))
  after = reply_to(db, user, query)
  prove identical(before, after) by { cases query }
  proof_only(identical(before, after))
}

// Every query that takes a guide's id.
pub type Screen =
  | board
  | steps
  | roster
  | details
  | heading
  | latest(only_trouble: Bool, count: Int)
  | history(step_id: Text, count: Size)
  | preview(draft: Text, choices: List<Choice>)
  | walk
  | own_log

// A stranger is refused every screen, and a tester the writer's, just as if there were no such
// guide.
pub fn outsiders_find_no_guide(db: State, user: User, id: Text, screen: Screen) -> ProofOnly<Bool>
    fails nothing {
  claim result

  is_let_in = if screen is :walk | :own_log {
    db.testers.get((id, user.id))?.is_removed == false
  } else {
    db.guides.get(id)?.writer == user.id
  }

  if is_let_in { return proof_only(true) }
  (here, nowhere) = (refusal_of(db, user, id, screen), refusal_of(State {}, user, id, screen))
  proof_only(here is not none and identical(here, nowhere))
}

fn refusal_of(db: State, user: User, id: Text, screen: Screen) -> CallError? {
  ask(db, user, id, screen) catch failure {
    return match failure {
      CallError(refusal) => some(refusal)
      error.Error(_) => none
    }
  }

  none
}

fn ask(db: State, user: User, id: Text, screen: Screen) {
  match screen {
    :board => _ = board.of(user, db, id)
    :steps => _ = steps.list(user, db, id)
    :roster => _ = testers.roster(user, db, id)
    :details => _ = guides.details(user, db, id)
    :heading => _ = guides.heading(user, db, id)
    :latest(only_trouble, count) => _ = journal.latest(user, db, id, only_trouble, count)
    :history(step_id, count) => _ = journal.history(user, db, id, step_id, count)
    :preview(draft, choices) => _ = preview.of(user, db, id, draft, choices)
    :walk => _ = walk.current(user, db, id)
    :own_log => _ = journal.own(user, db, id)
  }
}
