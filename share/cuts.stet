// Where a step's instructions can be cut in two, and what the parts then say. The page's preview
// and the server's split both go by this.
import ./markup { Scanner }

// `start` is its offset in the instructions. `is_cut` says whether a second part can begin there.
pub data Line { start: Size, text: Text, is_cut: Bool }

pub fn lines(instructions: Str) -> List<Line> {
  var found = List<Line>(), scanner = Scanner(), start = 0, has_begun = false
  for text in instructions.split('\n') {
    is_outside_code = scanner.part(text) is :prose | :opening(_)
    found.push(Line { start, text, is_cut: has_begun and is_outside_code and not text.is_blank() })
    if not text.is_blank() { has_begun = true }
    start += text.size + 1
  }

  found
}

// The first line at which a second part can begin, counting from 0.
pub fn earliest(instructions: Str) -> Int? { lines(instructions).find_where(line => line.is_cut) }

pub data Parts { first: Text, second: Text }

// Returns none unless a second part can begin at that line.
pub fn parts(instructions: Str, position: Int) -> Parts? {
  line = try lines(instructions).get(position)
  if not line.is_cut { return none }
  Parts { first: without_blank_end(instructions[..line.start]), second: instructions[line.start..] }
}

// Drops the blank lines at the end, and the line break before them, which may be a CR and an LF.
fn without_blank_end(text: Str) -> Str {
  var kept = text
  while kept.cut_last('\n') is (before, some(last)) and last.is_blank() { kept = before }
  kept.strip_suffix("\r") else kept
}
