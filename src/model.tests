// Plays random sessions against the server, beside a plain model of SPEC.md and NOTES.md. The model
// keeps a history of what happened, and none of the server's records. It decides for itself which
// moves are allowed and what each person is shown.
import calls { Edit, Seen }
import random
import server/scenarios { TestClient, kill, start }
import ../share/fates { Fate }
import ../share/lamp_colors { Lamp }
import ./account { joined }
import ./board
import ./guides
import ./journal
import ./main { play }
import ./pairing { Choice, Target }
import ./preview { Preview, TakenOut }
import ./progress { Place }
import ./reading { Report }
import ./records { Outcome }
import ./scenes { TestGuide, drafted }
import ./split
import ./steps { ListedStep, Words }
import ./testers
import ./traffic
import ./update
import ./walk { Turn }

type Who = ann | bo | cy

// A step is given by the order in which it was written, from 0, wherever it is now.
type Move =
  | join(Who)
  | open(Who, Int)
  | log(Who, Int, Outcome)
  | add
  | add_again(Int, version: Int)  // Adds a step under the title that this one had then.
  | rewrite(Int)
  | resave(Int)
  | split(Int, line: Int, title: Text)
  | move(Int, before: Int?)
  | take_out(Int)
  | hold(Int, Bool)
  | wave_on(Who, Int)
  | remove(Who, Bool)
  | close(Bool)
  | update(List<Part>)
  | restart

// A section of a revised draft. The writer says what each one is.
type Part = keep(Int) | rewrite(Int) | add(title: Text) | introduction

// ## The model

type Act = opened | logged(Outcome) | waved_on
data Event { who: Who, step: Int, version: Int, act: Act }

data Model {
  versions: List<Int> = [1, 1, 1],
  first_titles: List<Text> = [new_title(0, 1), new_title(1, 1), new_title(2, 1)],
  order: List<Int> = [0, 1, 2],
  held: Set<Int> = Set(),
  joined: Set<Who> = Set(),
  removed: Set<Who> = Set(),
  is_closed: Bool = false,
  history: List<Event> = [],
  knew: Set<(Who, Int)> = Set(),  // Who had seen a step that matched, or that it was cut from.
  cut_words: Map<(Int, Int), Words> = Map(),  // By step and version, for those that a split made.
}

fn new_title(step: Int, version: Int) -> Text { "Step {step} v{version}" }

fn words(title: Str) -> Words {
  Words { title, instructions: "How to {title}.\n\nPrepare.\n  Do it.\nCheck it." }
}

fn Model.words(self, step: Int, version: Int) -> Words {
  if @cut_words.get((step, version)) is some(part) { return part }
  words(if version == 1 { copy @first_titles[step] } else { new_title(step, version) })
}

fn Model.current_words(self, step: Int) -> Words { @words(step, @versions[step]) }
fn Model.title(self, step: Int, version: Int) -> Text { @words(step, version).title }

// The title of the step that a move adds. One that's used again differs in its case and spaces, so
// the two steps' words can still be told apart. Half of those are given a number too.
fn Model.added_title(self, move: Move) -> Text {
  :add_again(step, version) = move else return new_title(@versions.size, 1)
  number = if @versions.size % 2 == 0 { "{@versions.size}. " } else { "" }
  " {number}{@title(step, version).trim().upper_ascii()}{" ".repeat(@versions.size)}"
}

// These titles have full stops only after the numbers at their start.
fn compared(title: Str) -> Text { (title.cut_last('.').1 else title).trim().lower_ascii() }

fn Event.outcome(self) -> Outcome? {
  if @act is :logged(outcome) { outcome } else { none }
}

fn Model.events(self, who: Who, step: Int) -> List<Event> {
  @history.filter(it => it.who == who and it.step == step)
}

fn Model.version_read(self, who: Who, step: Int) -> Int? { @events(who, step).last()?.version }
fn Model.is_reading(self, who: Who, step: Int) -> Bool { @events(who, step).last()?.act == :opened }
fn Model.is_tester(self, who: Who) -> Bool { @joined.has(who) and not @removed.has(who) }

fn Model.is_past(self, who: Who, step: Int) -> Bool {
  not @is_reading(who, step)
    and @events(who, step).any(it => it.act != :opened and it.act != :logged(:stopped))
}

fn Model.is_stopped(self, who: Who, step: Int) -> Bool {
  @version_read(who, step) is not none and not @is_reading(who, step) and not @is_past(who, step)
}

fn Model.has_seen(self, who: Who, step: Int) -> Bool {
  not @events(who, step).is_empty() or @knew.has((who, step))
}

fn Model.matching(self, move: Move) -> List<Int> { @matching_title(@added_title(move)) }

fn Model.matching_title(self, title: Str) -> List<Int> {
  wanted = compared(title)
  var found = List<Int>()
  for step, latest in @versions {
    for version in 1..=latest {
      has_had_it = compared(@title(step, version)) == wanted
      if has_had_it and Who.all.any(who => @has_seen(who, step)) { found.push(step) }
    }
  }

  found
}

// The guide once an update has rewritten and taken out its steps, but not yet added any.
fn Model.before_adding(self, parts: [Part]) -> Model {
  var model = copy self
  model.order.retain(step => parts.has(:keep(step)) or parts.has(:rewrite(step)))
  for step in @order {
    if parts.has(:rewrite(step)) { model.versions[step] += 1 }
  }

  model
}

fn Model.matched_by(self, parts: [Part]) -> List<Int> {
  rest = @before_adding(parts)
  parts.flat_map(part => if part is :add(title) { rest.matching_title(title) } else { [] })
}

fn Model.updated(self, parts: [Part]) -> Model {
  rest = @before_adding(parts)
  var model = Model { ..rest, order: [] }
  for part in parts {
    match part {
      :keep(step) | :rewrite(step) => model.order.push(step)
      :add(title) => model.add_step(title, rest.readers_of(title))
      :introduction => {}
    }
  }

  model
}

fn Model.readers_of(self, title: Str) -> List<Who> {
  Who.all.filter(who => @matching_title(title).any(step => @has_seen(who, step)))
}

fn Model.add_step(edit self, title: Text, old_readers: [Who]) {
  for who in old_readers { _ = @knew.add((who, @versions.size)) }
  @first_titles.push(title)
  @order.push(@versions.size)
  @versions.push(1)
}

// These steps have no code, and begin with a line that isn't blank.
fn Model.can_cut(self, step: Int, line: Int) -> Bool {
  line > 0 and @current_words(step).instructions.lines().get(line) is some(it) and not it.is_blank()
}

fn Model.split(edit self, step: Int, line: Int, title: Text) {
  (was, second) = (@current_words(step), @versions.size)
  lines = was.instructions.lines()
  readers = @readers_of(title) + Who.all.filter(who => @has_seen(who, step))
  @add_step(title, readers)
  @order =
    @order.filter(it => it != second).flat_map(it => if it == step { [it, second] } else { [it] })
  @versions[step] += 1
  @cut_words[(step, @versions[step])] = Words {
    ..was,
    instructions: lines[..line].join("\n").trim_end(),
  }

  @cut_words[(second, 1)] = Words { title, instructions: lines[line..].join("\n") }
  if @held.has(step) { _ = @held.add(second) }
}

fn Model.has_reached(self, who: Who, step: Int) -> Bool {
  position = @order.find(step) else return false
  @order[..position].all(earlier => @is_past(who, earlier))
}

fn Model.place(self, who: Who) -> Place {
  if @order.find_where(step => @is_reading(who, step)) is some(position) {
    return Place { position, status: :reading }
  }

  for position, step in @order {
    if @is_stopped(who, step) { return Place { position, status: :stopped } }
    if @is_past(who, step) { continue }
    return Place { position, status: if @held.has(step) { :held } else { :ready } }
  }

  Place { position: @order.size, status: :finished }
}

fn Model.may_open(self, who: Who, step: Int) -> Bool {
  if @order.any(it => @is_reading(who, it)) { return @order.has(step) and @is_reading(who, step) }
  @has_reached(who, step) and match @version_read(who, step) {
    some(version) => version < @versions[step]
    none => not @held.has(step)
  }
}

fn Model.allows(self, move: Move) -> Bool {
  match move {
    :join(who) => not @is_closed and not @removed.has(who)
    :open(who, step) => @is_tester(who) and not @is_closed and @may_open(who, step)
    :log(who, step, _) =>
      @is_tester(who) and not @is_closed and (@is_reading(who, step) or @is_stopped(who, step))
    :rewrite(step) | :resave(step) | :take_out(step) => @order.has(step)
    :move(step, before) =>
      @order.has(step) and (before is not some(next) or (next != step and @order.has(next)))
    :wave_on(who, step) => @is_stopped(who, step)
    :remove(who, _) => @joined.has(who)
    :add | :add_again(_, _) => not @matching(move).any(step => @order.has(step))
    :split(step, line, title) => @order.has(step)
      and @can_cut(step, line)
      and not @matching_title(title).any(it => @order.has(it))
    :update(parts) => not @matched_by(parts).any(step => @before_adding(parts).order.has(step))
    :hold(_, _) | :close(_) | :restart => true
  }
}

fn Model.apply(edit self, move: Move) {
  match move {
    :join(who) => _ = @joined.add(who)
    :open(who, step) => if not @is_reading(who, step) {
      @history.push(Event { who, step, version: @versions[step], act: :opened })
    }
    :log(who, step, outcome) => @record(who, step, :logged(outcome))
    :wave_on(who, step) => @record(who, step, :waved_on)
    :add | :add_again(_, _) => {
      title = @added_title(move)
      old_readers = @readers_of(title)
      @add_step(title, old_readers)
    }
    :update(parts) => self = @updated(parts)
    :rewrite(step) => @versions[step] += 1
    :split(step, line, title) => @split(step, line, title)
    :move(step, before) => {
      @order.retain(it => it != step)
      position = @order.find_where(it => before == it) else @order.size
      @order.insert(position, step)
    }
    :take_out(step) => @order.retain(it => it != step)
    :hold(step, true) => _ = @held.add(step)
    :hold(step, false) => _ = @held.swap_remove(step)
    :remove(who, true) => _ = @removed.add(who)
    :remove(who, false) => _ = @removed.swap_remove(who)
    :close(is_closed) => @is_closed = is_closed
    :resave(_) | :restart => {}
  }
}

fn Model.record(edit self, who: Who, step: Int, act: Act) {
  version = @version_read(who, step) else panic("they've opened it")
  @history.push(Event { who, step, version, act })
}

fn Model.tries(self, who: Who, step: Int) -> List<Outcome> {
  @events(who, step).filter(it => it.version == @versions[step]).filter_map(it => it.outcome())
}

// Whether they never saw an earlier version, and their first try at this one went so.
fn Model.is_fresh(self, who: Who, step: Int, first_try: Outcome?) -> Bool {
  not @knew.has((who, step))
    and @events(who, step).all(it => it.version == @versions[step])
    and @tries(who, step).first() == first_try
}

fn Model.lamp(self, step: Int) -> Lamp {
  outcomes = Who.all.flat_map(who => @tries(who, step))
  if Who.all.any(who => @is_fresh(who, step, :worked)) { return :green }
  if outcomes.has(:stopped) { return :red }
  if outcomes.has(:guessed) or outcomes.has(:helped) { return :amber }
  if outcomes.is_empty() { :dark } else { :blue }
}

fn Model.trouble_score(self, step: Int) -> Int {
  Who.all.sum(who => {
    tries = @tries(who, step)
    if tries.has(:stopped) {
      5
    } else if tries.has(:helped) {
      3
    } else {
      min(tries.count(it => it is :guessed), 1)
    }
  })
}

// ## The server beside it

data Session {
  guide: TestGuide,
  clients: List<TestClient>,
  step_ids: List<Text>,
  model: Model = Model {},
}

fn Session.tester_id(self, who: Who) -> Text {
  if @model.joined.has(who) { @guide.tester_id(who.name) } else { "nobody" }
}

fn Session.listed(self, step: Int) -> ListedStep {
  ListedStep {
    id: @step_ids[step],
    version: @model.versions[step],
    words: @model.current_words(step),
  }
}

// The note says whose it is, so that one that's shown to the wrong person or entry stands out.
fn note(who: Who, step: Int) -> Text { "{who.name} on {step}" }

// Sends what a page that's up to date would, and fails if the server refuses it.
fn Session.send(edit self, move: Move) {
  (wren, id) = (copy @guide.wren, copy @guide.id)
  match move {
    :join(who) => _ = @clients[Int(who)].send(Server.testers.join(@guide.code()))
    :open(who, step) => @clients[Int(who)].send(Server.walk.open(id, @step_ids[step]))
    :log(who, step, outcome) => {
      turn = Turn {
        step_id: @step_ids[step],
        version: @model.version_read(who, step) else @model.versions[step],
        entry_count: @model.events(who, step).count(it => it.act is :logged(_)),
      }

      report = Report { outcome, note: note(who, step) }
      @clients[Int(who)].send(Server.walk.log(id, Seen.of(turn), report))
    }
    :add | :add_again(_, _) => {
      wren.send(Server.steps.add(id, words(@model.added_title(move))))
      @step_ids.push(@guide.step(@model.order.size + 1).id)
    }
    :split(step, line, title) => {
      wren.send(Server.split.save(id, Seen.of(@listed(step)), line, title))
      @note_new_ids()
    }
    :rewrite(step) | :resave(step) => {
      version = @model.versions[step]
      next = if move is :rewrite(_) { version + 1 } else { version }
      change = Edit.of(@model.words(step, version), @model.words(step, next))
      _ = wren.send(Server.steps.rewrite(id, @step_ids[step], change))
    }
    :move(step, before) =>
      wren.send(Server.steps.move(id, @step_ids[step], before.map(next => copy @step_ids[next])))
    :take_out(step) => wren.send(Server.steps.take_out(id, Seen.of(@listed(step))))
    :hold(step, is_held) => wren.send(Server.traffic.set_held(id, @step_ids[step], is_held))
    :wave_on(who, step) => wren.send(Server.traffic.wave_on(id, @tester_id(who), @step_ids[step]))
    :remove(who, is_removed) =>
      wren.send(Server.testers.set_removed(id, @tester_id(who), is_removed))
    :close(is_closed) => wren.send(Server.guides.set_closed(id, is_closed))
    :update(parts) => @send_update(parts)
    :restart => {
      kill()
      start([])
    }
  }
}

fn Session.send_update(edit self, parts: [Part]) {
  sections = parts.map(part => match part {
    :keep(step) => @model.current_words(step)
    :rewrite(step) => @model.words(step, @model.versions[step] + 1)
    :add(title) => words(title)
    :introduction => words("Welcome")
  })

  choices = List.filled_by(parts.size, section => Choice {
    section,
    target: match parts[section] {
      :keep(step) | :rewrite(step) => Target.step(@step_ids[step])
      :add(_) => :new
      :introduction => :left_out
    },
  })

  // A kept step's heading is just its title. The others have a number in front, which they lose.
  var draft = ""
  for i, section in sections {
    number = if parts[i] is :keep(_) { "" } else { "{i + 1}. " }
    draft.add("## {number}{section.title}\n{section.instructions}\n")
  }

  shown = @guide.wren.send(Server.preview.of(@guide.id, draft, choices))
  expect (shown.refusal is none) == @model.allows(:update(parts))
  if shown.refusal is none { @compare_preview(shown, parts) }
  @guide.wren.send(Server.update.apply(@guide.id, draft, choices, shown.stamp))
  @note_new_ids()
}

fn Session.note_new_ids(edit self) {
  for step in @guide.wren.send(Server.steps.list(@guide.id)) {
    if not @step_ids.has(step.id) { @step_ids.push(step.id) }
  }
}

// The preview has to foretell the model's next state, which the board is then compared with.
fn Session.compare_preview(self, shown: Preview, parts: [Part]) {
  (was, now) = (copy @model, @model.updated(parts))
  var fates = List<Fate>()
  for part in parts {
    position = fates.count(it => it is not :left_out)
    fates.push(match part {
      :keep(step) => :unchanged(@step_ids[step])
      :rewrite(step) => :rewritten(@step_ids[step], was.lamp(step), now.unspoiled(step))
      :add(_) => :new(now.unspoiled(now.order[position]))
      :introduction => :left_out
    })
  }

  gone = was.order.filter(step => not now.order.has(step))
  is_any_seen = gone.any(step => Who.all.any(who => was.has_seen(who, step)))
  expect shown.sections.map(it => it.fate) == fates
  expect shown.taken_out == gone.map(it => TakenOut { step_id: @step_ids[it], lamp: was.lamp(it) })
  expect shown.may_hide_renaming == (is_any_seen and parts.any(it => it is :add(_)))
  expect shown.has_changes == (now.order != was.order or now.versions != was.versions)
}

fn Model.unspoiled(self, step: Int) -> List<Text> {
  names(Who.all.filter(who => @is_tester(who) and @is_fresh(who, step, none)))
}

// A broken store rule or a panic isn't a refusal, so neither can pass for one.
fn Session.is_accepted(edit self, move: Move) -> Bool {
  @send(move) catch refusal {
    expect refusal.kind is :invalid | :forbidden | :not_found
    return false
  }

  true
}

fn Session.make(edit self, move: Move) {
  is_allowed = @model.allows(move)
  expect (move, @is_accepted(move)) == (move, is_allowed)
  if is_allowed { @model.apply(move) }
  expect @guide.wren.send(Server.steps.list(@guide.id)) == @model.order.map(step => @listed(step))
  @compare_board()
  @compare_log()
  for who in Who.all { @compare_screen(who) }
}

fn names(people: [Who]) -> List<Text> { people.map(who => Text(who.name)) }

fn Session.compare_board(self) {
  (shown, model) = (@guide.wren.send(Server.board.of(@guide.id)), copy @model)
  active = Who.all.filter(who => model.is_tester(who))
  expect shown.testers.map(it => (it.name, it.place))
    == active.map(who => (Text(who.name), model.place(who)))
  expect shown.signals.map(it => it.title)
    == model.order.map(step => model.title(step, model.versions[step]))
  for position, step in model.order {
    signal = shown.signals[position]
    expect (signal.lamp, signal.is_held) == (model.lamp(step), model.held.has(step))
    expect signal.passed_by.sorted()
      == names(Who.all.filter(who => model.is_fresh(who, step, :worked)))
    expect signal.unspoiled == names(active.filter(who => model.is_fresh(who, step, none)))
    expect signal.unseen_by == names(active.filter(who => not model.has_seen(who, step)))
    expect signal.trouble_score == model.trouble_score(step)

    to_ask = shown.reserves.filter(it => it.steps.has(position + 1)).map(it => it.name)
    expect to_ask.sorted() == if signal.lamp is :green { [] } else { signal.unspoiled }
  }
}

fn Model.text(self, event: Event) -> Text? {
  Event { who, step, version, act: _ } = event
  "{who.name}, {@title(step, version)}, {(try event.outcome()).name}, {note(who, step)}"
}

fn line_text(line: journal.Line) -> Text {
  "{line.tester}, {line.title}, {line.outcome.name}, {line.note}"
}

fn Session.compare_log(self) {
  lines = @guide.wren.send(Server.journal.latest(@guide.id, false, 1_000)).lines.reversed()
  expect lines.map(line_text) == @model.history.filter_map(it => @model.text(it))
}

fn Session.compare_screen(self, who: Who) {
  (client, model) = (copy @clients[Int(who)], copy @model)
  if not model.is_tester(who) {
    expect client.send(Server.walk.current(@guide.id)) fails e and e.kind is :not_found
    expect client.send(Server.journal.own(@guide.id)) fails e and e.kind is :not_found
    return
  }

  (shown, place) = (client.send(Server.walk.current(@guide.id)), model.place(who))
  at = model.order.get(place.position)
  expect shown.place == place and shown.step_id == at.map(step => copy @step_ids[step])
  expect shown.open_step.map(it => Words { title: it.title, instructions: it.instructions })
    == model.words_read(who, at)

  own = client.send(Server.journal.own(@guide.id)).reversed()
  expect own.map(it => line_text(it.line))
    == model.history.filter(it => it.who == who).filter_map(it => model.text(it))

  // The page only offers a rewrite between steps.
  if place.status is not :reading {
    offered = own.filter(it => it.offers_rewrite).map(it => it.line.step_id)
    rewrites = model.order.filter(
      step => model.version_read(who, step) is not none and model.may_open(who, step)
    )
    expect offered.sorted() == rewrites.map(step => copy @step_ids[step]).sorted()
  }
}

fn Model.words_read(self, who: Who, at: Int?) -> Words? {
  step = try at
  @words(step, try @version_read(who, step))
}

// Testers often make the move that's next for them, or few would get past the first step. The rest
// are often out of turn, and the server's refusal of those is part of what's being tested.
fn random_move(edit rng: random.Rng, model: Model) -> Move {
  (who, step) = (Who.all[rng.below(3)], rng.below(model.versions.size))
  outcome: Outcome = if rng.below(3) == 0 { :worked } else { Outcome.all[rng.below(4)] }
  at = model.order.get(model.place(who).position) else step
  match rng.below(40) {
    0..=15 if not model.joined.has(who) => :join(who)
    0..=15 => if model.is_reading(who, at) { :log(who, at, outcome) } else { :open(who, at) }
    16..=20 => :open(who, step)
    21..=23 => :log(who, step, outcome)
    24..=27 => :rewrite(step)
    28..=29 =>
      :move(step, if rng.below(3) == 0 { none } else { some(rng.below(model.versions.size)) })
    30..=31 => :hold(step, not model.held.has(step))
    32..=33 => :wave_on(who, if rng.below(2) == 0 { at } else { step })
    34 => :add
    35 => :take_out(step)
    36 => :remove(who, true)
    37 => :close(true)
    38 => if rng.below(2) == 0 { :join(who) } else { :resave(step) }
    else => if rng.below(4) == 0 { :restart } else { :add }
  }
}

// Takes out or rewrites the first step, which testers are likeliest to have seen, or uses a title
// again.
fn redrafting_move(edit rng: random.Rng, model: Model) -> Move {
  step = rng.below(model.versions.size)
  match rng.below(5) {
    0..=1 => :take_out(model.order.first() else step)
    2 => :rewrite(model.order.first() else step)
    else => :add_again(step, 1 + rng.below(model.versions[step]))
  }
}

// Most steps stay. A new one often has a title that a step has had, or is about to be given.
fn updating_move(edit rng: random.Rng, model: Model) -> Move {
  var parts = List<Part>()
  for step in model.order {
    match rng.below(8) {
      0 => {}
      1..=2 => parts.push(:rewrite(step))
      else => parts.push(:keep(step))
    }
  }

  for i in 0..rng.below(3) {
    step = rng.below(model.versions.size)
    used = model.title(step, 1 + rng.below(model.versions[step] + 1)).trim().upper_ascii()
    title = if rng.below(2) == 0 { used } else { new_title(model.versions.size + i, 1) }
    parts.insert(rng.below(parts.size + 1), :add(title))
  }

  if parts.is_empty() or rng.below(4) == 0 { parts.insert(0, :introduction) }
  if rng.below(4) == 0 { rng.shuffle(edit parts) }
  :update(parts)
}

// It's often a step that's green, held or being read, and the title may be one that a step has had.
fn splitting_move(edit rng: random.Rng, model: Model) -> Move {
  (any_step, titled) = (rng.below(model.versions.size), rng.below(model.versions.size))
  wanted = match rng.below(4) {
    0 => model.order.get(model.place(Who.all[rng.below(3)]).position)
    1 => model.order.first_where(step => model.lamp(step) is :green)
    2 => model.order.first_where(step => model.held.has(step))
    else => none
  }

  title = model.added_title(if rng.below(4) == 0 { :add_again(titled, 1) } else { :add })
  step = wanted else any_step
  line_count = model.current_words(step).instructions.lines().size
  :split(step, if rng.below(2) == 0 { line_count - 1 } else { rng.below(6) }, title)
}

// Closing, removing and holding are soon undone, or the rest would only be refusals.
fn next_move(edit rng: random.Rng, model: Model, seed: Int) -> Move {
  if seed >= first_splitting_seed and rng.below(6) == 0 { return splitting_move(edit rng, model) }
  if seed >= first_updating_seed and rng.below(8) == 0 { return updating_move(edit rng, model) }
  if seed >= first_redrafting_seed and rng.below(6) == 0 { return redrafting_move(edit rng, model) }
  if model.is_closed and rng.below(4) == 0 { return :close(false) }
  for who in model.removed {
    if rng.below(8) == 0 { return :remove(who, false) }
  }

  for step in model.held {
    if rng.below(12) == 0 { return :hold(step, false) }
  }

  random_move(edit rng, model)
}

const session_count = 110
const session_length = 100

// These three kinds of move keep sending testers back to a new step. With all of them, testers log
// half as much and hardly ever reread a step. So the first sessions have none, and each kind joins
// in from its own seed.
const first_redrafting_seed = 40
const first_updating_seed = 60
const first_splitting_seed = 80

test "what the server accepts, and what it shows each person, agree with the model" with scenarios {
  set_time_limit(5m)
  seed = each(0..session_count)
  play(() => {
    guide = drafted([])
    for title in Model {}.first_titles { guide.wren.send(Server.steps.add(guide.id, words(title))) }
    clients = Who.all.map(who => joined(who.name))
    step_ids = [1, 2, 3].map(number => guide.step(number).id)
    var session = Session { guide, clients, step_ids }, rng = random.new(seed)
    for _ in 0..session_length { session.make(next_move(edit rng, session.model, seed)) }
  })
}

// What's notable about a move, before it's made.
fn Model.situation(self, move: Move) -> Str? {
  match move {
    :open(who, _) | :log(who, _, _) if @removed.has(who) => "removed"
    :open(_, _) | :log(_, _, _) | :join(_) if @is_closed => "closed"
    :open(who, step) if not @is_tester(who) or @is_reading(who, step) => none
    :open(who, step) if not @has_reached(who, step) => if @version_read(who, step) is some(read)
        and read < @versions[step] {
      "early rewrite"
    } else {
      "early"
    }
    :open(who, step) if @may_open(who, step) and @is_past(who, step) => "rereading"
    :open(who, step) if @held.has(step) and @version_read(who, step) is none => "held"
    :log(_, step, _) if @allows(move) and not @order.has(step) => "logging one that's out"
    :log(who, step, :worked) if @allows(move) and @knew.has((who, step)) => "passing a known one"
    :add_again(_, _) if not @allows(move) => "matching one that's in"
    :add_again(_, _) if @matching(move).is_empty() => "repeating an unseen title"
    :add_again(_, version) if version > 1 => "matching by a rewrite's title"
    :add_again(_, _) if @matching(move).size > 1 => "matching several"
    :update(_) if not @allows(move) => "update that's refused"
    :update(parts) if not @matched_by(parts).is_empty() => "update that passes readers on"
    :update(parts) if @order.any(step => parts.has(:keep(step)) and @lamp(step) is :green) =>
      "update that keeps a green lamp"
    :split(_, _, _) if not @allows(move) => "split that's refused"
    :split(step, _, _) if @held.has(step) => "split of a held step"
    :split(step, _, _) if @lamp(step) is :green => "split of a green step"
    :split(step, _, _) if Who.all.any(who => @is_reading(who, step)) => "split of an open step"
    :split(step, _, _) if Who.all.any(who => @knew.has((who, step))) => "split of a known step"
    :wave_on(_, _) if @allows(move) => "waved on"
    :rewrite(step) if @allows(move) => @lamp(step).name
    else => none
  }
}

test "the sessions reach each situation that the rules are about" {
  var counts = Map<Text, Int>()
  for seed in 0..session_count {
    var model = Model {}, rng = random.new(seed)
    for _ in 0..session_length {
      move = next_move(edit rng, model, seed)
      if model.situation(move) is some(name) { counts.get_or_insert(name, 0) += 1 }
      if model.allows(move) { model.apply(move) }
    }
  }

  expect counts.all((_, count) => count >= 5)
  expect counts.keys().sorted() == [
    "amber",
    "blue",
    "closed",
    "dark",
    "early",
    "early rewrite",
    "green",
    "held",
    "logging one that's out",
    "matching by a rewrite's title",
    "matching one that's in",
    "matching several",
    "passing a known one",
    "red",
    "removed",
    "repeating an unseen title",
    "rereading",
    "split of a green step",
    "split of a held step",
    "split of a known step",
    "split of an open step",
    "split that's refused",
    "update that keeps a green lamp",
    "update that passes readers on",
    "update that's refused",
    "waved on",
  ]
}
