// Which steps have been passed on first sight, and who is still unspoiled for the rest.
import avatar { Avatar }
import fields
import locale
import extra/data_table
import ../../src/board { Reserve, Signal }
import ./desk { Desk }
import ./lamp { LampLight }
import ./people_chips { Chips }

view SummaryScreen(id: Text) at "/guides/{id}/summary" in Desk {
  live current = await Server.board.of(id)
  live passed = @current.signals.filter(signal => signal.lamp is :green)
  live unproved = @current.signals.filter(signal => signal.lamp is not :green)

  <main class="workbench summary">
    <section class="stack">
      <Verdict signals={@current.signals}/>
      if not @unproved.is_empty() {
        <StepTable
          guide_id={id}
          signals={@unproved}
          label="Still to pass"
          who="Still unspoiled"
          class="unspoiled"
        />
      }
      if not @passed.is_empty() {
        <StepTable
          guide_id={id}
          signals={@passed}
          label="Passed on first sight"
          who="Passed by"
          class="passed"
        />
      }
    </section>
    <Reserves reserves={@current.reserves}/>
  </main>
}

view Verdict(signals: List<Signal>) {
  live unproved = signals.filter(signal => signal.lamp is not :green)
  live stranded =
    @unproved.filter(signal => signal.unspoiled.is_empty()).map(signal => signal.number)
  live stoppers = signals.filter(signal => signal.trouble.stopped > 0).map(signal => signal.number)

  <hgroup class="verdict">
    <h2>
      "{signals.size - @unproved.size} of {signals.size.with_noun("step", "steps")} passed on first sight"
    </h2>
    if signals.is_empty() {
      <p>"There's nothing to test yet."</p>
    } else if @unproved.is_empty() and not @stoppers.is_empty() {
      <p class="danger">"Every lamp is green, but {steps_named(@stoppers)} stopped someone."</p>
    } else if @unproved.is_empty() {
      <p>"Every lamp is green, so the guide is ready to ship."</p>
    } else if @stranded.is_empty() {
      <p>"Each of the rest still has a fresh reader."</p>
    } else {
      <p class="danger">"You need a new tester for {steps_named(@stranded)}."</p>
    }
  </hgroup>
}

fn steps_named(numbers: [Int], has_ranges: Bool = false) -> Text {
  noun = if numbers.size == 1 { "step" } else { "steps" }
  names = if has_ranges { ranges(numbers) } else { numbers.map(number => "{number}") }
  "{noun} {locale.list(names)}"
}

// Three or more numbers in a row become one range.
fn ranges(numbers: [Int]) -> List<Text> {
  var names = List<Text>(), start = 0
  for i, last in numbers {
    if numbers.get(i + 1) == last + 1 { continue }
    run = numbers[start..i + 1]
    names += if run.size >= 3 { ["{run[0]}–{last}"] } else { run.map(number => "{number}") }
    start = i + 1
  }

  names
}

// What a table sorts by. Its cells are drawn from the step's Signal.
data Row { id: Text, step: Text, lamp: Text, people: Text }

Row is fields.Fields

fn people(signal: Signal) -> List<Text> {
  if signal.lamp is :green { signal.passed_by } else { signal.unspoiled }
}

view StepTable(guide_id: Text, signals: List<Signal>, label: Str, who: Str, ...div) {
  live columns = [
    data_table.column("step", "Step", width: 250),
    data_table.column("lamp", "Lamp", width: 190),
    data_table.column("people", who),
  ]
  live rows = signals.map(signal => Row {
    id: signal.id,
    step: signal.number.zero_pad(3),
    lamp: lamp.meaning(signal.lamp),
    people: people(signal).size.zero_pad(3),
  })
  live table =
    data_table.table(@rows, row => row.id, @columns, default_sort: "step", is_paged: false)

  <div ...>
    <h3 class="eyebrow">{label}</h3>
    <data_table.Table table={@table} label={label}>
      view cell(row, field) {
        signal = signals.first_where(it => it.id == row.id) else return
        match field {
          "step" => <a class="step" href="/guides/{guide_id}/steps/{signal.id}">
            "{signal.number}. {signal.title}"
          </a>
          "lamp" => <span class="state">
            <LampLight lamp={signal.lamp}/><span aria-hidden="true">{row.lamp}</span>
          </span>
          else => <Chips names={people(signal)} class="people"/>
        }
      }
    </data_table.Table>
  </div>
}

view Reserves(reserves: List<Reserve>) {
  <aside class="panel">
    <h2>"Who to ask next"</h2>
    if reserves.is_empty() {
      <p class="muted">"None of your testers could turn another lamp green."</p>
    }
    <ul class="list reserves">
      for reserve in reserves {
        <li>
          <Avatar name={reserve.name} aria-hidden="true"/>
          <div>
            <b>{reserve.name}</b>
            <small>"Unspoiled for {steps_named(reserve.steps, has_ranges: true)}"</small>
          </div>
        </li>
      }
    </ul>
  </aside>
}
