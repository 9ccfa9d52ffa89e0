// Indented fences, from the writer's draft to the tester's screen.
import calls { Edit }
import test_tabs { BrowserTab, css }
import server/scenarios
import ../share/cuts
import ./guides { Details }
import ./main { play }
import ./records { Instructions }
import ./scenes { TestGuide, drafted }
import ./split { splitting }
import ./steps { Words }

with scenarios, test_tabs

fn pasted(draft: Str) -> TestGuide {
  guide = drafted([])
  guide.wren.send(Server.steps.add_draft(guide.id, draft))
  guide
}

fn typed(instructions: Instructions) -> TestGuide {
  guide = drafted([])
  guide.wren.send(Server.steps.add(guide.id, Words { title: "Configure", instructions }))
  guide
}

// The screen of a tester who has opened the first step.
fn reading(guide: TestGuide) -> BrowserTab {
  ann = guide.tester("ann")
  ann.open()
  ann.client.open_tab("/walk/{guide.id}")
}

// Presses each block's Copy, and returns what it gave.
fn copies(tab: BrowserTab) -> List<Text> {
  List.filled_by(tab.count(css(".instructions pre")), i => {
    tab.click(css(".instructions > :nth-child({i + 1} of :not(p)) button"))
    tab.copied() else panic("it has been copied")
  })
}

test "a fence that's inside a block of code doesn't show a tester the next step" {
  motd = "motd: |\n    ```sh\n    kestrel start\n    ```"
  draft = "## Configure\n```yaml\n{motd}\n```\n## Start\n```sh\nkestrel start\n```"
  play(() => {
    guide = pasted(draft)
    expect guide.titles() == ["Configure", "Start"]
    expect guide.preview(draft).sections.map(it => it.words)
      == [guide.step(1).words, guide.step(2).words]

    expect guide.step(1).words.instructions == "```yaml\n{motd}\n```"
    tab = reading(guide)
    expect copies(tab) == [motd] and not tab.received_text().contains("Start")
  })
}

test "a block with fences inside it is shown whole, and can't be split" {
  file = "motd: |\n    Run:\n    ```\n    kestrel start\n    ```\nport: 80"
  play(() => {
    guide = typed(Instructions("Save this:\n```yaml\n{file}\n```"))
    expect copies(reading(guide)) == [file]
    expect cuts.lines(guide.step(1).words.instructions).filter(it => it.is_cut).map(it => it.text)
      == ["```yaml"]
    expect guide.wren.send(splitting(guide, number: 1, line: 5)) fails e
      and e.message == "The second part can't begin at that line."
  })
}

fn with_tildes(first: Str, last: Str) -> Text {
  "## Run\nIf you see this, fix PATH:\n\n{first}\n\n## Check\nYou should see:\n\n{last}"
}

test "indented rows of tildes don't join two steps" {
  last: Str = each("    ~~~~", "    Done.")
  play(() => {
    guide = pasted(with_tildes("    ~~~~", last))
    expect guide.titles() == ["Run", "Check"]
    for number, row in ["~~~~", last.trim()] {
      tab = guide.wren.open_tab("/guides/{guide.id}/steps/{guide.step(number + 1).id}")
      expect tab.texts(css(".instructions p"))[1].trim() == row
    }
  })
}

test "rows of tildes at the margin are fences" {
  play(() => {
    guide = pasted(with_tildes("~~~~", "~~~~"))
    expect guide.titles() == ["Run"]
    expect guide.wren.send(
      Server.steps.add_draft(guide.id, with_tildes("~~~~", "    ~~~~"))
    ) fails e and e.message == "The step “Run” has a block of code that's never closed."
  })
}

test "code in a list is shown and copied without the list's indent, and saved with it" {
  instructions =
    "1. Write the file:\n\n   ```sh\n   cat > k.conf <<EOF\n     port=80\n   EOF\n   ```"
  command = "cat > k.conf <<EOF\n  port=80\nEOF"
  play(() => {
    guide = typed(Instructions(instructions))
    tab = reading(guide)
    expect copies(tab) == [command]
    expect tab.texts(css(".instructions pre")) == ["cat > k.conf <<EOF port=80 EOF"]

    writing = guide.wren.open_tab("/guides/{guide.id}/steps/{guide.step(1).id}")
    writing.click("Rewrite")
    expect writing.value("Instructions") == instructions
    writing.visit("/guides/{guide.id}/steps")
    writing.click("Copy as Markdown")
    expect writing.copied() == "# Install Kestrel\n\n## 1. Configure\n\n{instructions}\n"
  })
}

test "code in the briefing loses its fence's indent too" {
  briefing = "1. Log in:\n\n   ```sh\n   ssh lab\n     -v\n   ```"
  play(() => {
    guide = drafted(["Download", "Start"])
    details = guide.wren.send(Server.guides.details(guide.id))
    change = Edit.of(details, Details { ..details, briefing })
    _ = guide.wren.send(Server.guides.update(guide.id, change))
    expect copies(guide.tester("ann").client.open_tab("/walk/{guide.id}")) == ["ssh lab\n  -v"]
  })
}

test "each block loses its own fence's indent, whether that follows a bullet or is four deep" {
  text =
    "1. ```sh\n   make\n   ```\n2. Then:\n\n    ```sh\n    # as root\n    make install\n    ```"
  play(() => {
    guide = pasted("## Build\n{text}")
    expect guide.titles() == ["Build"] and guide.step(1).words.instructions == text
    expect copies(reading(guide)) == ["make", "# as root\nmake install"]

    tab = guide.wren.open_tab("/guides/{guide.id}/steps")
    tab.click("Copy as Markdown")
    expect not guide.preview(tab.copied() else "").has_changes
  })
}
