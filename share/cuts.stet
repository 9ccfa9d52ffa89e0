// Where a step's instructions can be cut in two, and what the parts then say. The page's preview
// and the server's split both go by this.
import ./markup

// `start` is its offset in the instructions. `is_cut` says whether a second part can begin there.
pub data Line { start: Size, text: Text, is_cut: Bool }

pub fn lines(instructions: Str) -> List<Line> {
  texts = instructions.split('\n').list()
  var found = List<Line>(), start = 0, has_begun = false
  for passage in markup.passages(texts) {
    for i, text in passage.lines() {
      // A block of code goes whole into one part.
      is_cut = has_begun and (passage is :prose(_) or i == 0) and not text.is_blank()
      found.push(Line { start, text, is_cut })
      if not text.is_blank() { has_begun = true }
      start += text.size + 1
    }
  }

  found
}

// The first line at which a second part can begin, counting from 0.
pub fn earliest(instructions: Str) -> Int? { lines(instructions).find_where(line => line.is_cut) }

pub data Parts { first: Text, second: Text }

// Returns none unless a second part can begin at that line.
pub fn parts(instructions: Str, position: Int) -> Parts? {
  claim if result is some(found) { loses_no_word(instructions, found.first, found.second) }

  line = try lines(instructions).get(position)
  if not line.is_cut { return none }
  (before, second) = (instructions[..line.start], instructions[line.start..])
  proof utf8_chars_cut(instructions, line.start)
  Parts { first: without_blank_end(before), second }
}

// Drops the blank lines at the end, and the line break before them, which may be a CR and an LF.
fn without_blank_end(text: Str) -> Str {
  claim text.starts_with(result) and visible(result) == visible(text)

  var kept = text
  while kept.cut_last('\n') is (before, some(last)) and last.is_blank() {
    invariant text.starts_with(kept) and visible(kept) == visible(text)

    proof blank_line_adds_nothing(kept, before, last)
    kept = before
  }

  rest = kept.strip_suffix("\r") else return kept
  proof utf8_chars_join(rest, "\r")
  rest
}

// Whether the parts are just how the whole begins and ends, and only white space is between them.
pub spec fn loses_no_word(whole: Str, first: Str, second: Str) -> Bool {
  whole.starts_with(first)
    and whole.ends_with(second)
    and first.size + second.size <= whole.size
    and visible(first) + visible(second) == visible(whole)
}

proof fn blank_line_adds_nothing(whole: Str, before: Str, last: Str) {
  require whole == before.bytes + "\n" + last and last.is_blank()
  claim visible(whole) == visible(before)

  utf8_chars_join("\n", last)
  utf8_chars_join(before, "\n".bytes + last)
  prove visible(last).is_empty() and visible("\n").is_empty()
}

spec fn visible(text: [u8]) -> List<Int> { utf8_chars(text).filter(it => not is_blank_char(it)) }
