// Draws a step's instructions. They're plain text, except for code, which is marked as in Markdown.
import extra/code_view
import ../../share/markup

// A writer may have begun a command on its fence's line, so the label is always shown.
pub type Block = prose(Text) | code(label: Text, text: Text)

pub fn blocks(text: Str) -> List<Block> {
  typed = text.lines()
  markup.passages(typed).flat_map(passage => match passage {
    :prose(lines) => paragraphs(lines)
    :code(block) => [Block.code(block.label(), block.code())]
  })
}

// Blank lines come between them.
fn paragraphs(lines: [Str]) -> List<Block> {
  var found = List<Block>(), start = 0
  for end in 0..=lines.size {
    if end < lines.size and not lines[end].is_blank() { continue }
    if start < end { found.push(:prose(lines[start..end].join("\n"))) }
    start = end + 1
  }

  found
}

const backtick = ascii_set("`")

// Every second piece is code, which ends at as many backticks as it began with. If some have no
// partner, the paragraph is left as it was typed.
pub fn pieces(paragraph: Str) -> List<Text> {
  var found = List<Text>(), piece_start = 0, at = 0, open_count = 0
  while paragraph[at..].find('`') is some(offset) {
    marks_start = at + offset
    at = paragraph.bytes.skip(marks_start, backtick)
    count = at - marks_start
    if open_count > 0 and count != open_count { continue }
    found.push(paragraph[piece_start..marks_start])
    piece_start = at
    open_count = if open_count == 0 { count } else { 0 }
  }

  if open_count > 0 { return [paragraph] }
  found.push(paragraph[piece_start..])
  found
}

pub view Instructions(text: Text) {
  <div class="instructions">
    for i, block in blocks(text) key i {
      match block {
        :code(label, code) => <code_view.Code
          text={code}
          title={label}
          line_numbers={false}
          wrap={true}
        />
        :prose(paragraph) => <p>
          for at, piece in pieces(paragraph) key at {
            if at % 2 == 1 { <code>{piece}</code> } else { {piece} }
          }
        </p>
      }
    }
  </div>
}
