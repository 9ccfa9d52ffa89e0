import ./markup { Row }

fn cuts_in(instructions: Str) -> List<Int> {
  List.filled_by(20, i => i - 1).filter(position => parts(instructions, position) is not none)
}

test cuts_in {
  "Open the config.\n\nSet the port."                       => [2]
  "Run this:\n```\nmake\n\nmake install\n```\n  Then wait." => [1, 6]
  "Open the config."                                        => []
  "```\nmake\nmake install\n```"                            => []
  "\n \u{a0}\nOpen it.\n\u{200b}\n"                         => []
  "```\nmake\n```\n~~~\nmake install\n~~~"                  => [3]
  "Run this:\n```\nmake\n\nThen wait."                      => [1]
  "Type:\n````\n```\nmake\n```\n````\nSave it."             => [1, 6]
  "1. Unpack it.\n2. ```sh\n   make\n   ```\n3. Run ```k``` it" => [1, 4]
}

expect parts("Open the config.\n\nSet the port.", 2)
  == Parts { first: "Open the config.", second: "Set the port." }

// Only the blank lines at the cut go.
expect parts("\n  Open é. \n\nLook.\t\n \n\n  Set it.\n\nSave.\n", 6)
  == Parts { first: "\n  Open é. \n\nLook.\t", second: "  Set it.\n\nSave.\n" }

expect parts("\u{feff}Open.\r\nLook.\r\n\r\nSet it.\r\nSave.", 3)
  == Parts { first: "\u{feff}Open.\r\nLook.", second: "Set it.\r\nSave." }

// Instructions are built from these, so the test knows where the code is without looking for it.
type Piece = prose(Prose) | blank(Blank) | block(Fence, List<Code>)

table Prose | text: Str {
  plain     | "Do it."
  indented  | "  Wait é. "
  comment   | "# as root"
}

table Blank | text: Str {
  empty     | ""
  spaces    | " \t"
  unusual   | "\u{a0}\u{200b}"
}

table Code    | text: Str {
  command     | "make"
  gap         | ""
  short_fence | "```"
}

table Fence | opening: Str | closing: Str {
  backticks | "````sh"     | "````"
  tildes    | "~~~"        | "~~~~ "
  listed    | "1. ~~~"     | "   ~~~"
}

test "a cut is between two pieces, and drops just the blank lines there" (
  pieces: List<Piece>,
  has_crs: Bool,
) {
  ending = if has_crs { "\r\n" } else { "\n" }
  var typed = List<Str>(), expected = Map<Int, Text>(), first_part: Text? = none
  for piece in pieces {
    if piece is not :blank(_) and first_part is some(first) { expected[typed.size] = first }
    match piece {
      :prose(prose) => typed.push(prose.text)
      :blank(blank) => typed.push(blank.text)
      :block(fence, code) => {
        typed.push(fence.opening)
        for line in code { typed.push(line.text) }
        typed.push(fence.closing)
      }
    }

    if piece is not :blank(_) { first_part = typed.join(ending) }
  }

  instructions = typed.join(ending)
  expect earliest(instructions) == expected.keys().first()
  for position in 0..=typed.size {
    expect parts(instructions, position) == expected.get(position)
      .map(first => Parts { first, second: typed[position..].join(ending) })
  }
}

test "any text is cut into two parts that have all of its words" (typed: List<Text>) {
  instructions = typed.join("\n")
  for position, _ in lines(instructions) {
    Parts { first, second } = parts(instructions, position) else continue
    expect not first.is_blank() and not second.is_blank()
    expect instructions.starts_with(first) and instructions.ends_with(second)
    expect instructions[first.size..instructions.size - second.size].is_blank()
  }
}

test "a cut is never inside a block of code, at any indent" (rows: [Row]) {
  found = lines("Do this:\n{markup.typed_out(rows)}")
  for i, row in rows {
    expect found[i + 1].is_cut == (row.content is not :nothing and not markup.is_inside(rows, i))
  }
}
