// Plays random sessions against the server, beside a plain model of the spec. The model knows only
// which words each tester has been sent and what they logged, and none of the server's records.
import calls { Seen }
import random
import server/scenarios
import ./journal
import ./main { play }
import ./records { Outcome }
import ./scenes { Draft, Reader, drafted }
import ./steps
import ./traffic
import ./walk

type Who = ann | bo | cy
type Which = a | b | c

type Move =
  | open(Who, Which)
  | attempt(Who, Outcome)
  | rewrite(Which)
  | move_to_end(Which)
  | hold(Which, Bool)
  | wave_on(Who, Which)

// A wording's title is its step's letter and its version, as in "b2".
data Model {
  versions: List<Int> = [1, 1, 1],
  shown: Set<(Text, Text)> = Set(),  // Each tester, with each title that they've been sent.
  logged: List<(Text, Text, Outcome)> = [],
}

fn Model.title(self, step: Which) -> Text { "{step.name}{@versions[Int(step)]}" }

fn Model.saw_earlier(self, who: Who, step: Which) -> Bool {
  for version in 1..@versions[Int(step)] {
    if @shown.has((Text(who.name), "{step.name}{version}")) { return true }
  }

  false
}

fn Model.first_try(self, who: Who, step: Which) -> Outcome? {
  @logged.first_where(it => it.0 == who.name and it.1 == @title(step)).map(it => it.2)
}

// The names of those who never saw an earlier version, and whose first try at this one went so.
fn Model.fresh(self, step: Which, first_try: Outcome?) -> List<Text> {
  Who.all
    .filter(who => not @saw_earlier(who, step) and @first_try(who, step) == first_try)
    .map(who => Text(who.name))
}

data Session { guide: Draft, readers: List<Reader>, step_ids: List<Text>, model: Model = Model {} }

fn Session.number(self, step: Which) -> Int {
  (@guide.titles().find_where(title => title.starts_with(step.name)) else panic("it's there")) + 1
}

// Many moves are out of turn, and the server's refusal of those is part of what's being tested.
fn Session.make(edit self, move: Move) {
  (wren, id) = (copy @guide.wren, copy @guide.id)
  match move {
    :open(who, step) =>
      _ = @readers[Int(who)].client.post_call(Server.walk.open(id, @step_ids[Int(step)]))
    :attempt(who, outcome) => @attempt(who, outcome)
    :rewrite(step) => {
      @model.versions[Int(step)] += 1
      @guide.rewrite(@number(step), @model.title(step))
    }
    :move_to_end(step) => wren.send(Server.steps.move(id, @step_ids[Int(step)], none))
    :hold(step, is_held) => wren.send(Server.traffic.set_held(id, @step_ids[Int(step)], is_held))
    :wave_on(who, step) => _ =
      wren.post_call(Server.traffic.wave_on(id, @guide.tester_id(who.name), @step_ids[Int(step)]))
  }

  for who in Who.all {
    if @readers[Int(who)].walk().open_step is some(step) {
      @model.shown.add((Text(who.name), step.title))
    }
  }
}

fn Session.attempt(edit self, who: Who, outcome: Outcome) {
  reader = copy @readers[Int(who)]
  if reader.walk().place.status is :ready { reader.open() }
  step = reader.walk().open_step else return
  reader.log(outcome, "A note.")
  @model.shown.add((Text(who.name), step.title))
  @model.logged.push((Text(who.name), step.title, outcome))
}

fn Session.compare(self) {
  for step in Which.all {
    (signal, passed_by) = (@guide.signal(@number(step)), @model.fresh(step, :worked))
    expect signal.passed_by.sorted() == passed_by
    expect (signal.lamp is :green) == not passed_by.is_empty()
    expect (signal.lamp is :dark) == @model.logged.all(it => it.1 != @model.title(step))
    expect signal.unspoiled == @model.fresh(step, none)
  }

  lines = @guide.wren.send(Server.journal.latest(@guide.id, false, 1_000)).lines.reversed()
  expect lines.map(line => (line.tester, line.title, line.outcome)) == @model.logged
}

// Testers move more often than the writer does, or few would get past the first step.
fn random_move(edit rng: random.Rng) -> Move {
  (who, step) = (Who.all[rng.below(3)], Which.all[rng.below(3)])
  match rng.below(16) {
    0..=5 => :open(who, step)
    6..=8 => :attempt(who, :worked)
    9..=10 => :attempt(who, Outcome.all[rng.below(4)])
    11..=12 => :rewrite(step)
    13 => :move_to_end(step)
    14 => :hold(step, rng.below(3) == 0)
    else => :wave_on(who, step)
  }
}

test "lamps, unspoiled testers and the log agree with the model" with scenarios {
  set_time_limit(5m)
  seed = each(0..25)
  play(() => {
    guide = drafted(["a1", "b1", "c1"])
    readers = Who.all.map(who => guide.tester(who.name))
    step_ids = [1, 2, 3].map(number => guide.step(number).id)
    var session = Session { guide, readers, step_ids }, rng = random.new(seed)
    for _ in 0..60 {
      session.make(random_move(edit rng))
      session.compare()
    }
  })
}
