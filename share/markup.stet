// The parts of Markdown that matter here, which are headings and blocks of code. Pasting a draft,
// drawing a step and copying the guide out all go by this.
import unicode

// What one line is.
pub type Part = prose | opening | code | closing

// A tab is as wide as this, and a fence that's this much deeper is part of what's around it.
const deep_indent = 4

// Returns what each of a text's lines is.
pub fn parts(lines: [Str]) -> List<Part> {
  strays = stray_fences(lines)
  var found = List<Part>(), open_fence: Fence? = none
  for position, line in lines {
    fence = fence_in(line)
    if open_fence is some(opening) {
      is_closing = fence is some(it) and it.closes(opening)
      found.push(if is_closing { :closing } else { :code })
      if is_closing { open_fence = none }
    } else if fence is none or strays.has(position) {
      found.push(:prose)
    } else {
      found.push(:opening)
      open_fence = fence
    }
  }

  found
}

// Whether the last block is never closed.
pub fn is_left_open(found: [Part]) -> Bool { found.last() is some(:opening | :code) }

// Returns the positions of the deeply indented fences that nothing would close before the text is
// back at the margin. It works upwards, since a search down from each could take minutes.
fn stray_fences(lines: [Str]) -> Set<Size> {
  // For each mark, item n is the least indent of a fence in reach that has over n of them.
  var strays = Set<Size>(), closers = Map<u8, List<Int>>()
  for position, line in reverse lines {
    if line.is_blank() { continue }
    is_deep = width(unicode.split_prefix_where(line, is_in_indent).0) >= deep_indent
    if not is_deep { closers.clear() }
    fence = fence_in(line) else continue
    edit indents = closers.get_or_insert(fence.marks[0], [])
    is_closed = indents.get(fence.marks.size - 1) is some(it) and it < fence.indent + deep_indent
    if is_deep and not is_closed { strays.add(position) }
    if not fence.label.is_empty() { continue }

    for edit indent in indents[..min(indents.size, fence.marks.size)] {
      indent = min(indent, fence.indent)
    }

    while indents.size < fence.marks.size { indents.push(fence.indent) }
  }

  strays
}

// `indent` is the width of all that's before the marks. `label` is the rest of the line, such as
// "sh", along with any bullet.
pub data Fence { indent: Int, marks: Str, label: Text }

pub fn fence_in(line: Str) -> Fence? {
  (bullet, unlisted) = unicode.split_prefix_where(unicode.trim(line), is_in_bullet)
  (marks, rest) = split_marks(unlisted)

  // Backticks that come again on the same line are around a bit of code, and begin no block.
  if marks.size < 3 or (marks.starts_with("`") and rest.has('`')) { return none }
  Fence { indent: width(line.cut_text(marks).0), marks, label: unicode.trim("{bullet}{rest}") }
}

// A shorter, different or deeper fence is part of the code, as when a guide shows some Markdown.
fn Fence.closes(self, opening: Fence) -> Bool {
  @label.is_empty() and @marks.starts_with(opening.marks) and @indent < opening.indent + deep_indent
}

// Returns a line of this fence's block without the fence's indent. What's left of a tab is spaces.
pub fn Fence.unindented(self, line: Str) -> Text {
  var removed = 0, start = 0
  for char in line.chars {
    if removed >= @indent or not is_in_indent(char) { break }
    removed += char_width(char)
    start += char.utf8_size()
  }

  " ".repeat(max(0, removed - @indent)) + line[start..]
}

fn is_in_indent(char: Char) -> Bool { char.is_space() or char == '\u{feff}' }

fn width(indent: Str) -> Int {
  var total = 0
  for char in indent.chars { total += char_width(char) }
  total
}

table char_width(char: Char) -> Int {
  '\t'       => deep_indent
  '\u{feff}' => 0  // A byte order mark.
  else       => 1
}

// An item of a list can begin with a fence, as in "1. ```sh".
fn is_in_bullet(char: Char) -> Bool { char is '0'..='9' | '.' | ')' | '-' | '*' | '+' | ' ' | '\t' }

// Returns the backticks or the tildes that a line begins with, and the rest of it.
fn split_marks(line: Str) -> (Str, Str) {
  mark = if line.starts_with("~") { '~' } else { '`' }
  unicode.split_prefix_where(line, it => it == mark)
}

// `depth` is its number of #s.
pub data Heading { depth: Size, title: Text }

// A line that's indented by four spaces is code.
pub fn heading_in(line: Str) -> Heading? {
  (indent, unindented) = unicode.split_prefix_where(line, it => it == ' ')
  (marks, rest) = unicode.split_prefix_where(unindented, it => it == '#')
  (gap, heading) = unicode.split_prefix_where(rest, it => it.is_space())
  if indent.size > 3 or not (1 <= marks.size <= 6) or gap.is_empty() { return none }
  Heading { depth: marks.size, title: without_closing_marks(unicode.trim(heading)) }
}

// The # of "C#" stays, since there's no space before it.
pub fn without_closing_marks(heading: Str) -> Str {
  (title, _) = unicode.split_suffix_where(heading, it => it == '#')
  if title.ends_with(" ") { unicode.trim(title) } else { heading }
}

// Writes a guide as Markdown. Each step is its title and its instructions.
pub fn document(guide_title: Str, steps: [(Text, Text)]) -> Text {
  var text = "# {one_line(guide_title)}\n"
  for i, (title, instructions) in steps {
    heading = "{i + 1}. {one_line(title)}"

    // The # of "Use C #" would pass for a closing mark, unless a real one follows it.
    closing = if without_closing_marks(heading) == heading { "" } else { " #" }
    text.add("\n## {heading}{closing}\n\n{self_contained(instructions)}\n")
  }

  text
}

// A title as it's written in a heading.
pub fn one_line(title: Str) -> Text { unicode.trim(title).replace("\r", " ").replace("\n", " ") }

// Returns Markdown that reads as a step's instructions do on the page, where a # is only a # and
// code ends with its step.
pub fn self_contained(instructions: Str) -> Text {
  // A text box ends a line at a lone CR too, once this is pasted into it.
  text = instructions.replace("\r\n", "\n").replace("\r", "\n")
  typed = text.lines()
  found = parts(typed)
  var lines = List<Text>(), last_opening: Fence? = none
  for i, line in typed {
    if found[i] is :opening { last_opening = fence_in(line) }
    if found[i] is :prose and heading_in(line) is not none {
      lines.push("\\{line.trim()}")
    } else {
      lines.push(line)
    }
  }

  if is_left_open(found) and last_opening is some(fence) {
    lines.push(" ".repeat(fence.indent) + fence.marks)
  }

  lines.join("\n")
}
