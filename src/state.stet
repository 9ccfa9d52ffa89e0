// What the server saves, and the rules that it follows. Rows are held in memory, and each change is
// synced to a log on disk before the reply is sent.
import server/members
import server/private_rows { Private }
import server/saved_state
import server/store
import ./records { Entry, Guide, Note, OldReader, Sighting, Step, Tester, Wording }
import ./roles { Role }
import ./rules
import ./validity { is_valid }

// A form shows the message that follows each `where`.
pub type UserName = Text
  where not it.is_blank() and it.char_count() <= 100, "Enter a name of up to 100 characters."

pub type State {
  // By user id. Show these to others, and not email addresses.
  pub names: store.Table<Text, UserName> = store.Table(),
  pub guides: store.Table<Text, Guide, store.InMemory, GuideIndexes> = store.Table(),  // by id
  pub steps: store.Table<(Text, Text), Step> = store.Table(),  // by guide and id

  // By guide, step and version. Each belongs to its guide, and only access.stet can look inside.
  pub wordings: store.Table<(Text, Text, Int), Private<Wording>> = store.Table(),

  // By guide and user.
  pub testers: store.Table<(Text, Text), Tester, store.InMemory, TesterIndexes> = store.Table(),

  // By guide, tester and step.
  pub sightings: store.Table<(Text, Text, Text), Sighting, store.InMemory, SightingIndexes> =
    store.Table(),

  // By guide, step and tester.
  pub old_readers: store.Table<(Text, Text, Text), OldReader> = store.Table(),

  // By guide and id, which puts them in the order that they were logged.
  pub entries: store.Table<(Text, Text), Entry> = store.Table(),

  // Each has its entry's key, and belongs to its author. Only access.stet can look inside.
  pub notes: store.Table<(Text, Text), Private<Note>> = store.Table(),
}

pub data GuideIndexes { writer: store.Index<Text>, invitation: store.Index<Text> }

pub GuideIndexes is store.Indexes<Text, Guide> {
  fn add_keys(edit self, _id: Text, guide: Guide) {
    @writer.add(guide.writer)
    @invitation.add_unique(guide.invitation)
  }
}

pub data TesterIndexes { user: store.Index<Text> }

pub TesterIndexes is store.Indexes<(Text, Text), Tester> {
  fn add_keys(edit self, key: (Text, Text), _tester: Tester) { @user.add(key.1) }
}

pub data SightingIndexes { step: store.Index<(Text, Text)> }  // by guide and step

pub SightingIndexes is store.Indexes<(Text, Text, Text), Sighting> {
  fn add_keys(edit self, key: (Text, Text, Text), _sighting: Sighting) { @step.add((key.0, key.2)) }
}

pub State is store.Tables

pub const database = saved_state.Database<State>.new()

// Users sign in with an email address that they've shown is theirs. Their session is in a cookie.
pub const store_options: saved_state.Options = saved_state.Options {
  members: members.Options {
    token_transport: :cookie,
    names: :confirmed_emails,
    // So that an admin who leaves can be removed by another. Any admin can then demote or disable
    // the rest, so say that in your README.
    top_role: Role.admin.rank(),
  },
}

pub State is saved_state.Stored {
  keeps_members = true
  keeps_jobs = true
  staff_role = Role.staff.rank()  // The lowest rank for an export that takes `Staff`.

  // This runs after every change, whichever mutation, job or sign-up made it. If a rule is broken,
  // nothing is saved. state.tests breaks each one on purpose.
  fn rules(before: State, after: State, edit tx: saved_state.Tx) {
    // A new table won't compile until it's listed here. Give it a rule, or write `name: _`.
    State {
      names,
      guides: _,
      steps: _,
      wordings: _,
      testers: _,
      sightings: _,
      old_readers: _,
      entries: _,
      notes: _,
    } = after

    only_own_name = names.all_changes(before.names, (member_id, _, _) => member_id == tx.user_id)
    tx.guard_rule(
      "only staff can set someone else's name",
      only_own_name or tx.role >= Role.staff.rank(),
    )

    user = copy tx.user_id
    own_guides = rules.only_writer_changes_guide(before, after, user)
    kept_own_guides = tx.keeps_rule("only its writer changes a guide", own_guides)
    proved require kept_own_guides

    same_wordings = rules.wordings_are_kept(before, after)
    kept_same_wordings = tx.keeps_rule("a wording is never changed or removed", same_wordings)
    proved require kept_same_wordings

    later_versions = rules.versions_only_go_up(before, after)
    kept_later_versions = tx.keeps_rule("a step's version only goes up", later_versions)
    proved require kept_later_versions

    no_returns = rules.steps_stay_out(before, after)
    kept_no_returns = tx.keeps_rule("a step that's taken out isn't put back", no_returns)
    proved require kept_no_returns

    fair_roster = rules.roster_is_fair(before, after, user)
    kept_fair_roster =
      tx.keeps_rule("only the writer changes who tests, and isn't one of them", fair_roster)
    proved require kept_fair_roster

    same_sightings = rules.sightings_are_kept(before, after)
    kept_same_sightings = tx.keeps_rule("what someone has seen is never forgotten", same_sightings)
    proved require kept_same_sightings

    fixed_readers = rules.old_readers_are_fixed(before, after)
    kept_fixed_readers =
      tx.keeps_rule("who already knew a step is settled as it's added", fixed_readers)
    proved require kept_fixed_readers

    in_turn = rules.steps_open_in_turn(before, after, user)
    kept_in_turn = tx.keeps_rule("a step is only opened in its turn", in_turn)
    proved require kept_in_turn

    same_log = rules.log_is_kept(before, after)
    kept_same_log = tx.keeps_rule("the log is only added to", same_log)
    proved require kept_same_log

    true_entries = rules.entries_are_true(before, after, user)
    kept_true_entries =
      tx.keeps_rule("an entry says who read which words, and whether at first sight", true_entries)
    proved require kept_true_entries

    own_moves = rules.testers_move_themselves(before, after, user)
    kept_own_moves =
      tx.keeps_rule("testers move themselves, unless the writer waves them on", own_moves)
    proved require kept_own_moves

    earned_moves = rules.moves_are_earned(before, after, user)
    kept_earned_moves =
      tx.keeps_rule("a tester only moves by an entry, a rewrite or a wave", earned_moves)
    proved require kept_earned_moves

    few_tries = rules.tries_are_limited(before, after)
    kept_few_tries = tx.keeps_rule("a tester can't pile up entries on a step", few_tries)
    proved require kept_few_tries

    only_testers = rules.only_testers_test(before, after)
    kept_only_testers = tx.keeps_rule("a removed tester opens and logs nothing", only_testers)
    proved require kept_only_testers

    at_rest = rules.closed_guides_rest(before, after)
    kept_at_rest = tx.keeps_rule("nothing is joined, opened or logged in a closed guide", at_rest)
    proved require kept_at_rest

    one_open = rules.one_step_is_open(before, after)
    kept_one_open = tx.keeps_rule("nobody opens a step while they have another open", one_open)
    proved require kept_one_open

    own_notes = rules.notes_are_own(before, after, user)
    kept_own_notes = tx.keeps_rule("a note belongs to whoever wrote it", own_notes)
    proved require kept_own_notes

    if not tx.skips_proof {
      proved require if is_valid(before) { is_valid(after) }
    }
  }

  // A start runs this with an empty `before`, if another release may have saved the rows.
  fn invariants(before: State, after: State, edit checks: saved_state.Checks) {
    // After that it's proved, so the rows are only read while there are no sightings yet.
    rows_agree = before.sightings.size() > 0 or validity.test_all_rows(after)
    checks.guard_rule("the entries, the sightings and the steps agree", rows_agree)
    proved require if is_valid(before) and rows_agree and checks.have_passed() { is_valid(after) }
  }
}
