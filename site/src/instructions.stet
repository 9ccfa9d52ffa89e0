// Draws a step's instructions. They're plain text, except for code, which is marked as in Markdown.
import extra/code_view

pub type Block = prose(Text) | code(Text)

// Code goes between two lines that begin with ```, and blank lines part the paragraphs.
pub fn blocks(text: Str) -> List<Block> {
  var found = List<Block>(), lines = List<Text>(), is_code = false
  for line in text.lines() {
    is_fence = line.trim().starts_with("```")
    if is_fence or (line.is_blank() and not is_code) {
      add_block(edit found, lines, is_code)
      lines.clear()
      if is_fence { is_code = not is_code }
    } else {
      lines.push(line)
    }
  }

  add_block(edit found, lines, is_code)
  found
}

fn add_block(edit found: List<Block>, lines: [Text], is_code: Bool) {
  if lines.is_empty() { return }
  text = lines.join("\n")
  found.push(if is_code { :code(text) } else { :prose(text) })
}

// Every second piece is code. If a backtick has no partner, the paragraph is left as it was typed.
pub fn pieces(paragraph: Str) -> List<Text> {
  parts = paragraph.split('`').list().map(part => Text(part))
  if parts.size % 2 == 1 { parts } else { [paragraph] }
}

pub view Instructions(text: Text) {
  <div class="instructions">
    for i, block in blocks(text) key i {
      match block {
        :code(code) => <code_view.Code text={code} line_numbers={false} wrap={true}/>
        :prose(paragraph) => <p>
          for at, piece in pieces(paragraph) key at {
            if at % 2 == 1 { <code>{piece}</code> } else { {piece} }
          }
        </p>
      }
    }
  </div>
}
