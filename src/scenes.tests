// What the scenes share. Wren is always the writer.
import calls { CallErrorKind, Edit, ExportCall, Seen }
import server/scenarios { TestClient }
import ../share/lamp_colors { Lamp }
import ./account { joined }
import ./board { Signal }
import ./guides { Details }
import ./pairing { Choice }
import ./preview { Preview }
import ./reading { Report }
import ./records { Note, Outcome }
import ./steps { ListedStep, Words }
import ./testers
import ./walk { Walk }
import ./sample

// A guide, and its writer's client.
pub data TestGuide { wren: TestClient, id: Text }

// A guide whose steps have these titles. Each one's instructions are "How to TITLE."
pub fn drafted(
  titles: [Str] = ["Unpack", "Configure", "Launch"],
  writer: Str = "wren",
) -> TestGuide {
  wren = joined(writer)
  details = Details { title: "Install Kestrel", briefing: "Use a clean laptop." }
  id = wren.send(Server.guides.create(details))
  for title in titles { wren.send(Server.steps.add(id, words(title))) }
  TestGuide { wren, id }
}

pub fn sampled() -> TestGuide {
  wren = joined("wren")
  id = wren.send(Server.sample.load())
  TestGuide { wren, id }
}

pub fn words(title: Str) -> Words { Words { title, instructions: "How to {title}." } }

pub fn TestGuide.listed(self) -> List<ListedStep> { @wren.send(Server.steps.list(@id)) }

// Steps are numbered from 1, as they are on the screen.
pub fn TestGuide.step(self, number: Int) -> ListedStep { copy @listed()[number - 1] }

pub fn TestGuide.titles(self) -> List<Text> { @listed().map(step => step.words.title) }

pub fn TestGuide.versions(self) -> List<Int> { @listed().map(step => step.version) }

pub fn TestGuide.add(self, title: Str) { @wren.send(Server.steps.add(@id, words(title))) }

pub fn TestGuide.take_out(self, number: Int) {
  @wren.send(Server.steps.take_out(@id, Seen.of(@step(number))))
}

pub fn TestGuide.rewrite(self, number: Int, title: Str) {
  step = @step(number)
  _ = @wren.send(Server.steps.rewrite(@id, step.id, Edit.of(step.words, words(title))))
}

pub fn TestGuide.signal(self, number: Int) -> Signal {
  copy @wren.send(Server.board.of(@id)).signals[number - 1]
}

pub fn TestGuide.lamps(self) -> List<Lamp> {
  @wren.send(Server.board.of(@id)).signals.map(signal => signal.lamp)
}

pub fn TestGuide.preview(self, draft: Str, choices: List<Choice> = []) -> Preview {
  @wren.send(Server.preview.of(@id, draft, choices))
}

// Has the writer send a call, and returns why it's refused. It expects that nothing has changed.
pub fn TestGuide.refusal(self, call: ExportCall<()>, kind: CallErrorKind = :invalid) -> Text {
  before = (@listed(), @wren.send(Server.board.of(@id)))
  @wren.send(call) catch refused {
    expect refused.kind == kind
    expect (@listed(), @wren.send(Server.board.of(@id))) == before
    return refused.message
  }

  "It was accepted."
}

pub fn TestGuide.code(self) -> Text { @wren.send(Server.testers.roster(@id)).code }

// A tester, and the id of the guide that they're testing.
pub data Reader { client: TestClient, id: Text }

// Has someone make an account, and join the guide by its link.
pub fn TestGuide.tester(self, name: Str) -> Reader {
  client = joined(name)
  id = client.send(Server.testers.join(@code()))
  Reader { client, id }
}

pub fn TestGuide.tester_id(self, name: Str) -> Text {
  testers = @wren.send(Server.testers.roster(@id)).testers
  copy (testers.first_where(tester => tester.name == name) else panic("not listed")).id
}

pub fn TestGuide.set_removed(self, name: Str, is_removed: Bool) {
  @wren.send(Server.testers.set_removed(@id, @tester_id(name), is_removed))
}

pub fn Reader.walk(self) -> Walk { @client.send(Server.walk.current(@id)) }

// Opens the step that they're at, or its rewrite if they're stopped there.
pub fn Reader.open(self) {
  @client.send(Server.walk.open(@id, @walk().step_id else panic("they've finished")))
}

pub fn Reader.log_call(self, outcome: Outcome, note: Note = "") -> ExportCall<()> {
  turn = @walk().open_step?.turn else panic("they have no step open")
  Server.walk.log(@id, Seen.of(turn), Report { outcome, note })
}

pub fn Reader.log(self, outcome: Outcome, note: Note = "") {
  @client.send(@log_call(outcome, note))
}

pub fn Reader.attempt(self, outcome: Outcome, note: Note = "It wasn't clear.") {
  @open()
  @log(outcome, note)
}

pub fn Reader.pass(self, step_count: Int) {
  for _ in 0..step_count { @attempt(:worked, "") }
}

// A guide that Ann and Bo have joined.
pub fn with_ann_and_bo(titles: [Str]) -> (TestGuide, Reader, Reader) {
  guide = drafted(titles)
  (copy guide, guide.tester("ann"), guide.tester("bo"))
}

// A guide in which Ann has passed every step at her first try, and Bo has opened none.
pub fn tested_by_ann(
  titles: [Str] = ["Download", "Set the port", "Start"],
) -> (TestGuide, Reader, Reader) {
  (guide, ann, bo) = with_ann_and_bo(titles)
  ann.pass(titles.size)
  (guide, ann, bo)
}

// A draft whose sections have the words that `drafted` gives these titles.
pub fn markdown(titles: [Str]) -> Text {
  titles.map(title => "## {title}\n{words(title).instructions}\n").join("")
}
