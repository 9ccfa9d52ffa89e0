import ../share/markup { Row }
import ../share/titles { one_line }

test "each heading with text under it is a step, and a comment in code isn't one" {
  draft = "# Kestrel\n\n## 1. Unpack\nRun:\n```\n# as root\ntar xf k\n```\n\n### Use v2. It's new\r\n#1 rule.\r\n"
  expect steps_in(draft) == [
    Wording { title: "Unpack", instructions: "Run:\n```\n# as root\ntar xf k\n```" },
    Wording { title: "Use v2. It's new", instructions: "#1 rule." },
  ]
}

fn titles(draft: Str) -> List<Text> { steps_in(draft).map(step => Text(step.title)) }

test "code doesn't run two steps together, or cut one in two" {
  code = each(
    "```brew install k```",
    "~~~\n# as root\n# online\nsh k\n~~~",
    "````\n```\n# Hi\n```\n````",
  )
  expect titles("## Install\n{code}\n## Launch\nRun it.") == ["Install", "Launch"]
}

test "a block of code that's never closed is refused, since it would swallow the later steps" {
  expect steps_in("## Install\n```\nsh k\n## Launch\nRun it.") fails e
    and e.message.contains("“Install” has a block of code that's never closed")
}

test "text that would be lost or wouldn't fit is refused" {
  expect steps_in("Welcome.\n## Unpack\nDo it.") fails e
    and e.message.starts_with("Begin with a heading")
  expect steps_in("") fails e and e.message.starts_with("There are no steps")
  expect steps_in("# Kestrel\n") fails e and e.message.contains("“Kestrel” has no text")
  expect steps_in("# Unpack\n{"x".repeat(5_001)}") fails e
    and e.message.contains("“Unpack” is over 5,000")
  expect steps_in("# {"x".repeat(121)}\nDo it.") fails e
    and e.message.contains("1 to 120 characters")
}

test "front matter is skipped, and a later rule stays in its step" {
  front: Str = each(
    "---\ntitle: Kestrel\n---\n",
    "---\n---\n\n",
    "\u{feff}--- \r\nnote: |\r\n  ---\r\n  ```\r\n---\r\n",
  )
  expect steps_in("{front}## Unpack\nDo it.\n---\nDone.")
    == [Wording { title: "Unpack", instructions: "Do it.\n---\nDone." }]
}

test "front matter isn't skipped if it has a heading, never ends or doesn't come first" {
  front: Str = each(
    "---\n## Download\nGet it.\n---\n",
    "---\ntitle: Kestrel\n",
    "----\ntitle: Kestrel\n----\n",
    "Hello.\n---\ntitle: Kestrel\n---\n",
  )
  expect steps_in("{front}## Unpack\nDo it.") fails e
    and e.message.starts_with("Begin with a heading")
}

expect steps_in("---\ntitle: Kestrel\n---") fails e and e.message.starts_with("There are no steps")

// Ways to write a heading, as the text before and after its title.
table Style | before: Str | after: Str {
  plain     | "## "       | ""
  deepest   | "###### "   | " "
  numbered  | "### 12. "  | ""
  closed    | "## "       | " ##"
  indented  | "   # "     | ""
  tabbed    | "##\t"      | ""
  no_break  | "##\u{a0}"  | "\u{a0}"
}

// What can come under a heading, none of which is one.
table Passage | text: Str {
  prose       | "Run it."
  rule        | "#1 rule."
  hashes      | "####### Warning"
  inline      | "```sh k.run```"
  indented    | "    # as root\n    sh k.run"
  backticks   | "```sh\n# as root\n\n## really\nsh k.run\n```"
  tildes      | "~~~\n# as root\n```\n~~~"
  nested      | "````md\n```\n# Title\n```\n````"
  listed      | "1. Run:\n   ```\n   # as root\n   ```"
  item        | "1. ```sh\n   # as root\n   ```"
}

data Written { style: Style, passages: List<Passage> } where 1 <= passages.size <= 4

test "a draft's steps come out as they were written" (written: [Written], is_from_windows: Bool) {
  if written.is_empty() { return }
  var draft = "", expected = List<(Text, Text)>()
  for i, step in written {
    (title, instructions) = ("Part {i} in C#", step.passages.map(it => Text(it.text)).join("\n\n"))
    draft.add("{step.style.before}{title}{step.style.after}\n\n{instructions}\n\n")
    expected.push((title, instructions))
  }

  if is_from_windows { draft = draft.replace("\n", "\r\n") }
  expect steps_in(draft).map(it => (Text(it.title), Text(it.instructions))) == expected
}

// So few that they always fit in a step's 5,000 characters.
type Rows = List<Row> where it.size <= 150

test "a draft has a step for just the headings that aren't in code, at any indent" (drawn: Rows) {
  // Each heading is given some text.
  rows = drawn.flat_map(row => if row.content is :comment {
    [row, Row { ..row, content: :words }]
  } else {
    [row]
  })

  draft = "# First\nDo this:\n{markup.typed_out(rows)}"
  if markup.ends_in_code(rows) {
    expect steps_in(draft) fails e and e.message.contains("never closed")
  } else {
    headings = List.filled_by(rows.size, i => i).filter(i => markup.is_heading(rows, i))
    expect titles(draft) == [Text("First")] + headings.map(_ => Text("root"))
  }
}

// What comes between one heading and the next.
table Body | text: Str {
  nothing  | ""
  blank    | "\n \t\n"
  spaces   | "\u{a0}\n\u{3000}\n"
  words    | "Do it.\n"
}

data Heading { depth: u8, body: Body } where 1 <= depth <= 6

test "each heading becomes a step, or is over a deeper one, or is named in a refusal" (
  headings: [Heading],
) {
  if headings.is_empty() { return }
  var draft = "", steps = List<Text>(), lost = List<Text>()
  for i, heading in headings {
    draft.add("{"#".repeat(heading.depth)} Part {i}\n{heading.body.text}")
    if heading.body is :words {
      steps.push("Part {i}")
    } else if i + 1 == headings.size or headings[i + 1].depth <= heading.depth {
      lost.push("Part {i}")
    }
  }

  if lost.first() is some(name) {
    expect steps_in(draft) fails e and e.message.contains("“{name}” has no text")
  } else {
    expect titles(draft) == steps
  }
}

// What a writer might type next, in a title or in instructions.
table Typed  | text: Str {
  word       | "sudo"
  number     | "1. "
  hash       | "#"
  heading    | "\n# "
  backslash  | "\\"
  space      | " "
  indent     | "    "
  no_break   | "\u{a0}"
  zero_width | "\u{200b}"
  order_mark | "\u{feff}"
  newline    | "\n"
  cr         | "\r"
  backticks  | "```"
  tildes     | "\n~~~"
  deep_fence | "\n\t```"
  rule       | "\n---\n"
}

pub data TypedStep { title: List<Typed>, instructions: List<Typed> }

// None if the app would refuse it.
pub fn TypedStep.wording(self) -> Wording? {
  Wording {
    title: try Title.of(@title.map(it => Text(it.text)).join("")),
    instructions: try Instructions.of(@instructions.map(it => Text(it.text)).join("")),
  }
}

pub fn copied(steps: [Wording]) -> Text {
  markup.document("Kestrel", steps.map(it => (Text(it.title), Text(it.instructions))))
}

test "a step's copy is read as the words that were typed" (typed: TypedStep) {
  step = typed.wording() else return
  expect pasted_in(copied([step]), saved: [step.instructions])
      .map(it => (one_line(it.wording.title), it.wording.instructions))
    == [(one_line(step.title), step.instructions)]
}

test "a copy that's over the limit is only let in as the step that it came from" {
  step = Wording { title: "Unpack", instructions: "```\n{"x".repeat(4_996)}" }
  expect pasted_in(copied([step]), saved: [step.instructions]).map(it => it.wording) == [step]
  expect steps_in(copied([step])) fails e and e.message.contains("over 5,000")
}
