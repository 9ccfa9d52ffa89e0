expect self_contained("Run:\n```sh\n# as root\n```") == "Run:\n```sh\n# as root\n```"
expect self_contained("As root:\n# sh k.run") == "As root:\n\\# sh k.run"
expect self_contained("1. ~~~~sh\n   sh k.run") == "1. ~~~~sh\n   sh k.run\n   ~~~~"
expect self_contained("As root:\r# sh k.run\r\nWait.") == "As root:\n\\# sh k.run\nWait."

expect document("Two\nlines", [("Use C#", "Do it."), (" Use C # ", "Do it.")])
  == "# Two lines\n\n## 1. Use C#\n\nDo it.\n\n## 2. Use C # #\n\nDo it.\n"

// ## A plain model of which lines are code
// Pasting, splitting, showing and copying are each compared with it, in their own tests.

pub table Indent | text: Str | width: Int {
  margin         | ""        | 0
  one            | " "       | 1
  three          | "   "     | 3
  four           | "    "    | 4
  tab            | "\t"      | 4
  past_a_tab     | " \t"     | 5
  seven          | "       " | 7
  two_tabs       | "\t\t"    | 8
}

// `bullet` is the width of what comes before a fence's marks.
pub table Content | text: Str | marks: Str | bullet: Int {
  nothing         | ""        | ""         | 0
  words           | "make"    | ""         | 0
  comment         | "# root"  | ""         | 0
  backticks       | "```"     | "```"      | 0
  longer          | "````"    | "````"     | 0
  labeled         | "```sh"   | "```"      | 0
  tildes          | "~~~"     | "~~~"      | 0
  listed          | "1. ```"  | "```"      | 3
  tabbed_item     | "-\t~~~"  | "~~~"      | 5
}

pub data Row { indent: Indent, content: Content }

pub fn Row.text(self) -> Text { "{@indent.text}{@content.text}" }
pub fn Row.fence_depth(self) -> Int { @indent.width + @content.bullet }

fn Row.closes(self, opening: Row) -> Bool {
  @content.text == @content.marks
    and @content.marks.starts_with(opening.content.marks)
    and @fence_depth() - opening.fence_depth() < 4
}

// The positions of a block's fences. If it's never closed, `closing` is past the last row.
pub data Fenced { opening: Int, closing: Int }

pub fn fenced(rows: [Row]) -> List<Fenced> {
  var found = List<Fenced>()
  for opening, row in rows {
    if row.content.marks.is_empty() or found.any(it => opening <= it.closing) { continue }
    later = rows[opening + 1..]
    size = later.find_where(it => it.closes(row)) else later.size
    is_closed_in_time =
      size < later.size and later[..size].all(it => it.content is :nothing or it.indent.width >= 4)
    if row.indent.width < 4 or is_closed_in_time {
      found.push(Fenced { opening, closing: opening + 1 + size })
    }
  }

  found
}

// Whether a row comes after a block's opening fence, and no later than its closing one.
pub fn is_inside(rows: [Row], position: Int) -> Bool {
  fenced(rows).any(it => it.opening < position <= it.closing)
}

pub fn is_heading(rows: [Row], position: Int) -> Bool {
  row = rows[position]
  row.content is :comment and row.indent.width < 4 and not is_inside(rows, position)
}

pub fn ends_in_code(rows: [Row]) -> Bool { is_inside(rows, rows.size) }

pub fn typed_out(rows: [Row]) -> Text { rows.map(row => "{row.text()}\n").join("") }

test "a copy escapes just the headings, and closes just an open block, at any indent" (
  rows: [Row],
) {
  var expected =
    List.filled_by(rows.size, i => if is_heading(rows, i) { "\\# root" } else { rows[i].text() })
  if ends_in_code(rows) and fenced(rows).last() is some(block) {
    fence = rows[block.opening]
    expected.push(" ".repeat(fence.fence_depth()) + fence.content.marks)
  }

  expect self_contained(typed_out(rows)) == expected.join("\n")
}

test "a text's passages have each of its lines once, in order" (rows: [Row]) {
  text = typed_out(rows)
  lines = text.lines()
  expect passages(lines).flat_map(passage => passage.lines()) == lines
}

test "Closers agrees with asking each of its fences" (rows: [Row]) {
  text = typed_out(rows)
  fences = text.lines().filter_map(fence_in)
  var closers = Closers {}
  for i, fence in fences {
    expect closers.any_closes(fence) == fences[..i].any(it => it.closes(fence))
    closers.add(fence)
  }
}
