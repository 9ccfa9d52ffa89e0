import ../../share/markup { Row }

expect blocks("") == []
expect blocks("One\ntwo\n\n\nThree") == [:prose("One\ntwo"), :prose("Three")]

expect blocks("Run:\n```sh\na\n\n  b\n```\nDone")
  == [:prose("Run:"), :code("sh", "a\n\n  b"), :prose("Done")]

expect blocks("```\nnever closed") == [:code("", "never closed")]
expect blocks("```ls```\nDone") == [:prose("```ls```\nDone")]
expect blocks("~~~\n```\n~~~ x\n~~~~\nDone") == [:code("", "```\n~~~ x"), :prose("Done")]

expect pieces("Run `ls` now") == ["Run ", "ls", " now"]
expect pieces("Press ` once") == ["Press ` once"]

// What a writer might type next. Put together at random, these make every kind of broken markup.
table Typed | text: Str {
  word      | "sudo"
  digit     | "7"
  space     | " "
  newline   | "\n"
  backtick  | "`"
  backticks | "```"
  tildes    | "~~~"
  fence     | "\n```"
}

fn drawn(text: Str) -> Text {
  blocks(text)
    .map(block => match block {
      :prose(paragraph) => pieces(paragraph).join("")
      :code(label, code) => label + code
    })
    .join("")
}

fn without_marks(text: Str) -> Text {
  text.replace("`", "").replace("~", "").replace(" ", "").replace("\n", "")
}

test "every word that's typed is drawn, in order, whatever marks are around it" (typed: [Typed]) {
  text = typed.map(it => Text(it.text)).join("")
  expect without_marks(drawn(text)) == without_marks(text)
}

test "code in a line keeps the backticks that are part of it" {
  (marks, code) = each(("`", "ls"), ("``", "ls"), ("```", "ls"), ("``", "cd `pwd`/bin"))
  expect pieces("Run {marks}{code}{marks} now") == ["Run ", code, " now"]
}

test "a block has just the lines between its fences, at any indent" (rows: [Row]) {
  shown = blocks(markup.typed_out(rows))
    .filter_map(it => if it is :code(_, code) { some(Text(code)) } else { none })
  expect shown == markup.fenced(rows)
    .map(block => rows[block.opening + 1..block.closing].map(row => row.text()).join("\n"))
}
