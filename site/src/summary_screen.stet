// Which steps have been passed on first sight, and who is still unspoiled for the rest.
import avatar { Avatar }
import fields
import locale
import extra/data_table
import ../../src/board { Reserve, Signal }
import ./desk { Desk }
import ./lamp { LampLight }
import ./people_chips { Chips }

view SummaryScreen(id: Text) at "/guides/{id}/summary" in Desk {
  live current = await Server.board.of(id)

  <main class="workbench summary">
    <section class="stack">
      <Verdict signals={@current.signals}/>
      <StepTable guide_id={id} signals={@current.signals}/>
    </section>
    <Reserves reserves={@current.reserves}/>
  </main>
}

view Verdict(signals: List<Signal>) {
  live unproved = signals.filter(signal => signal.lamp is not :green)
  live stranded = @unproved.filter(signal => signal.unspoiled.is_empty()).map(signal => signal.number)

  <hgroup class="verdict">
    <h2>"{signals.size - @unproved.size} of {signals.size.with_noun("step", "steps")} passed on first sight"</h2>
    if signals.is_empty() {
      <p>"There's nothing to test yet."</p>
    } else if @unproved.is_empty() {
      <p>"Every lamp is green, so the guide is ready to ship."</p>
    } else if @stranded.is_empty() {
      <p>"Each of the rest still has a fresh reader."</p>
    } else {
      <p class="danger">"You need a new tester for {steps_named(@stranded)}."</p>
    }
  </hgroup>
}

fn steps_named(numbers: [Int]) -> Text {
  noun = if numbers.size == 1 { "step" } else { "steps" }
  "{noun} {locale.list(numbers.map(number => "{number}"))}"
}

// What the table sorts by. Its cells are drawn from the step's Signal.
data Row { id: Text, number: Int, lamp: Int, passed: Int, unspoiled: Int }

Row is fields.Fields

view StepTable(guide_id: Text, signals: List<Signal>) {
  live columns = [
    data_table.column("number", "Step"),
    data_table.column("lamp", "Lamp"),
    data_table.column("passed", "Passed by"),
    data_table.column("unspoiled", "Still unspoiled"),
  ]
  live rows = signals.map(signal => Row {
    id: signal.id,
    number: signal.number,
    lamp: Int(signal.lamp),
    passed: signal.passed_by.size,
    unspoiled: signal.unspoiled.size,
  })
  live table = data_table.table(@rows, row => row.id, @columns, default_sort: "number", is_paged: false)

  <data_table.Table table={@table} label="Steps" empty="There are no steps yet.">
    view cell(row, field) {
      signal = signals.get(row.number - 1) else return
      match field {
        "number" => <a class="step" href="/guides/{guide_id}/steps/{signal.id}">"{signal.number}. {signal.title}"</a>
        "lamp" => <span class="state"><LampLight lamp={signal.lamp}/><span aria-hidden="true">{lamp.meaning(signal.lamp)}</span></span>
        "passed" => if signal.lamp is :green { <Chips names={signal.passed_by} class="passed"/> }
        else => if signal.lamp is not :green { <Chips names={signal.unspoiled} class="unspoiled"/> }
      }
    }
  </data_table.Table>
}

view Reserves(reserves: List<Reserve>) {
  <aside class="panel">
    <h2>"Who to ask next"</h2>
    if reserves.is_empty() { <p class="muted">"None of your testers could turn another lamp green."</p> }
    <ul class="list reserves">
      for reserve in reserves {
        <li>
          <Avatar name={reserve.name} aria-hidden="true"/>
          <div><b>{reserve.name}</b><small>"Unspoiled for {steps_named(reserve.steps)}"</small></div>
        </li>
      }
    </ul>
  </aside>
}
