// Finds the blocks of code in a text, which are fenced as in Markdown.
import unicode

// What one line is. An opening fence's label is the rest of its line, such as "sh".
pub type Part = prose | opening(label: Text) | code | closing

// Is given a text's lines in order.
pub type Scanner {
  pub readonly open_marks: Text? = none,  // The marks that began the block that it's in.
}

pub fn Scanner.new() -> Scanner { Scanner {} }

pub fn Scanner.part(edit self, line: Str) -> Part {
  (bullet, unlisted) = unicode.split_prefix_where(unicode.trim(line), is_in_bullet)
  (marks, rest) = split_marks(unlisted)
  if @open_marks is some(opening) {
    // A shorter or different fence is part of the code, as when a guide shows some Markdown.
    if not (bullet.is_empty() and marks.starts_with(opening) and rest.is_empty()) { return :code }
    @open_marks = none
    return :closing
  }

  // Backticks that come again on the same line are around a bit of code, and begin no block.
  if marks.size < 3 or (marks.starts_with("`") and rest.has('`')) { return :prose }
  @open_marks = Text(marks)
  :opening(unicode.trim("{bullet}{rest}"))
}

// An item of a list can begin with a fence, as in "1. ```sh".
fn is_in_bullet(char: Char) -> Bool { char is '0'..='9' | '.' | ')' | '-' | '*' | '+' | ' ' }

// Returns the backticks or the tildes that a line begins with, and the rest of it.
fn split_marks(line: Str) -> (Str, Str) {
  mark = if line.starts_with("~") { '~' } else { '`' }
  unicode.split_prefix_where(line, it => it == mark)
}
