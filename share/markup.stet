// The parts of Markdown that matter here, which are headings and blocks of code. Pasting a draft,
// drawing a step and copying the guide out all go by this.
import unicode

// What one line is. An opening fence's label is the rest of its line, such as "sh".
pub type Part = prose | opening(label: Text) | code | closing

data Fence { indent: Size, marks: Text }

// Is given a text's lines in order.
pub type Scanner { open_fence: Fence? = none }

pub fn Scanner.new() -> Scanner { Scanner {} }

pub fn Scanner.is_in_code(self) -> Bool { @open_fence is not none }

pub fn Scanner.part(edit self, line: Str) -> Part {
  (bullet, unlisted) = unicode.split_prefix_where(unicode.trim(line), is_in_bullet)
  (marks, rest) = split_marks(unlisted)
  if @open_fence is some(fence) {
    // A shorter or different fence is part of the code, as when a guide shows some Markdown.
    is_closing = bullet.is_empty() and marks.starts_with(fence.marks) and rest.is_empty()
    if not is_closing { return :code }
    @open_fence = none
    return :closing
  }

  // Backticks that come again on the same line are around a bit of code, and begin no block.
  if marks.size < 3 or (marks.starts_with("`") and rest.has('`')) { return :prose }
  @open_fence = Fence { indent: line.cut_text(marks).0.char_count(), marks }
  :opening(unicode.trim("{bullet}{rest}"))
}

// An item of a list can begin with a fence, as in "1. ```sh".
fn is_in_bullet(char: Char) -> Bool { char is '0'..='9' | '.' | ')' | '-' | '*' | '+' | ' ' }

// Returns the backticks or the tildes that a line begins with, and the rest of it.
fn split_marks(line: Str) -> (Str, Str) {
  mark = if line.starts_with("~") { '~' } else { '`' }
  unicode.split_prefix_where(line, it => it == mark)
}

// `depth` is its number of #s.
pub data Heading { depth: Size, title: Text }

// A line that's indented by four spaces is code.
pub fn heading_in(line: Str) -> Heading? {
  (indent, unindented) = unicode.split_prefix_where(line, it => it == ' ')
  (marks, rest) = unicode.split_prefix_where(unindented, it => it == '#')
  (gap, heading) = unicode.split_prefix_where(rest, it => it.is_space())
  if indent.size > 3 or not (1 <= marks.size <= 6) or gap.is_empty() { return none }
  Heading { depth: marks.size, title: without_closing_marks(unicode.trim(heading)) }
}

// The # of "C#" stays, since there's no space before it.
fn without_closing_marks(heading: Str) -> Str {
  (title, _) = unicode.split_suffix_where(heading, it => it == '#')
  if title.ends_with(" ") { unicode.trim(title) } else { heading }
}

// Writes a guide as Markdown. Each step is its title and its instructions.
pub fn document(guide_title: Str, steps: [(Text, Text)]) -> Text {
  var text = "# {one_line(guide_title)}\n"
  for i, (title, instructions) in steps {
    heading = "{i + 1}. {one_line(title)}"

    // The # of "Use C #" would pass for a closing mark, unless a real one follows it.
    closing = if without_closing_marks(heading) == heading { "" } else { " #" }
    text.add("\n## {heading}{closing}\n\n{self_contained(instructions)}\n")
  }

  text
}

// A title as it's written in a heading.
pub fn one_line(title: Str) -> Text { unicode.trim(title).replace("\r", " ").replace("\n", " ") }

// Returns Markdown that reads as a step's instructions do on the page, where a # is only a # and
// code ends with its step.
pub fn self_contained(instructions: Str) -> Text {
  var lines = List<Text>(), scanner = Scanner()

  // A text box ends a line at a lone CR too, once this is pasted into it.
  for line in instructions.replace("\r\n", "\n").replace("\r", "\n").lines() {
    if scanner.part(line) is :prose and heading_in(line) is not none {
      lines.push("\\{line.trim()}")
    } else {
      lines.push(line)
    }
  }

  if scanner.open_fence is some(fence) { lines.push(" ".repeat(fence.indent) + fence.marks) }
  lines.join("\n")
}
