// Draws a step's instructions. They're plain text, except for code, which is marked as in Markdown.
import extra/code_view
import ../../share/markup { Fence }

// A writer may have begun a command on its fence's line, so the label is always shown.
pub type Block = prose(Text) | code(label: Text, text: Text)

// Code goes between fences, and blank lines part the paragraphs.
pub fn blocks(text: Str) -> List<Block> {
  typed = text.lines()
  var found = List<Block>(), lines = List<Text>(), opening: Fence? = none
  for i, part in markup.parts(typed) {
    line = typed[i]
    if part is :code or (part is :prose and not line.is_blank()) {
      lines.push(line)
      continue
    }

    add_block(edit found, lines, opening)
    lines.clear()
    opening = if part is :opening { markup.fence_in(line) } else { none }
  }

  add_block(edit found, lines, opening)
  found
}

fn add_block(edit found: List<Block>, lines: [Text], opening: Fence?) {
  if opening is some(fence) {
    found.push(:code(fence.label, lines.map(line => fence.unindented(line)).join("\n")))
  } else if not lines.is_empty() {
    found.push(:prose(lines.join("\n")))
  }
}

const backtick = ascii_set("`")

// Every second piece is code, which ends at as many backticks as it began with. If some have no
// partner, the paragraph is left as it was typed.
pub fn pieces(paragraph: Str) -> List<Text> {
  var found = List<Text>(), piece_start = 0, at = 0, open_count = 0
  while paragraph[at..].find('`') is some(offset) {
    marks_start = at + offset
    at = paragraph.bytes.skip(marks_start, backtick)
    count = at - marks_start
    if open_count > 0 and count != open_count { continue }
    found.push(paragraph[piece_start..marks_start])
    piece_start = at
    open_count = if open_count == 0 { count } else { 0 }
  }

  if open_count > 0 { return [paragraph] }
  found.push(paragraph[piece_start..])
  found
}

pub view Instructions(text: Text) {
  <div class="instructions">
    for i, block in blocks(text) key i {
      match block {
        :code(label, code) => <code_view.Code
          text={code}
          title={label}
          line_numbers={false}
          wrap={true}
        />
        :prose(paragraph) => <p>
          for at, piece in pieces(paragraph) key at {
            if at % 2 == 1 { <code>{piece}</code> } else { {piece} }
          }
        </p>
      }
    }
  </div>
}
