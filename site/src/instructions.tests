import ../../share/markup { Indent, Row }

expect blocks("") == []
expect blocks("One\ntwo\n\n\nThree") == [:prose("One\ntwo"), :prose("Three")]

expect blocks("Run:\n```sh\na\n\n  b\n```\nDone")
  == [:prose("Run:"), :code("sh", "a\n\n  b"), :prose("Done")]

expect blocks("```\nnever closed") == [:code("", "never closed")]
expect blocks("```ls```\nDone") == [:prose("```ls```\nDone")]
expect blocks("~~~\n```\n~~~ x\n~~~~\nDone") == [:code("", "```\n~~~ x"), :prose("Done")]

expect pieces("Run `ls` now") == ["Run ", "ls", " now"]
expect pieces("Press ` once") == ["Press ` once"]

// What a writer might type next. Put together at random, these make every kind of broken markup.
table Typed | text: Str {
  word      | "sudo"
  digit     | "7"
  space     | " "
  newline   | "\n"
  backtick  | "`"
  backticks | "```"
  tildes    | "~~~"
  fence     | "\n```"
}

fn drawn(text: Str) -> Text {
  blocks(text)
    .map(block => match block {
      :prose(paragraph) => pieces(paragraph).join("")
      :code(label, code) => label + code
    })
    .join("")
}

fn without_marks(text: Str) -> Text {
  text.replace("`", "").replace("~", "").replace(" ", "").replace("\n", "")
}

test "every word that's typed is drawn, in order, whatever marks are around it" (typed: [Typed]) {
  text = typed.map(it => Text(it.text)).join("")
  expect without_marks(drawn(text)) == without_marks(text)
}

test "code in a line keeps the backticks that are part of it" {
  (marks, code) = each(("`", "ls"), ("``", "ls"), ("```", "ls"), ("``", "cd `pwd`/bin"))
  expect pieces("Run {marks}{code}{marks} now") == ["Run ", code, " now"]
}

// A tab is written as its spaces here. The next test checks that one is kept.
fn beyond(fence: Row, row: Row) -> Text {
  " ".repeat(max(0, row.indent.width - fence.fence_depth()))
    + row.content.text.replace("\t", "    ")
}

test "a block has just the lines between its fences, less its own indent, at any indent" (
  rows: [Row],
) {
  shown = blocks(markup.typed_out(rows))
    .filter_map(it => if it is :code(_, code) { some(code.replace("\t", "    ")) } else { none })
  expect shown == markup.fenced(rows).map(block => {
    rows[block.opening + 1..block.closing].map(row => beyond(rows[block.opening], row)).join("\n")
  })
}

test "indenting a whole block makes no difference to its code" (indent: Indent, rows: [Row]) {
  code = rows.map(row => row.text())
  fence = [Text("~~~~~")]
  indented = (fence + code + fence).map(line => "{indent.text}{line}")
  expect blocks(indented.join("\n")) == [:code("", code.join("\n"))]
}
