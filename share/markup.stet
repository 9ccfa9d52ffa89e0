// As much of Markdown as matters here, which is headings and blocks of code. Pasting a draft,
// splitting or drawing a step and copying the guide out all go by this.
import unicode
import ./titles

// A block of code, or all the lines between two blocks.
pub type Passage = prose(lines: [Str]) | code(CodeBlock)

// `lines` includes its fences. A block that isn't closed runs to the end of the text.
pub type CodeBlock { opening: Fence, lines: [Str], pub readonly is_closed: Bool }

// A tab is as wide as this, and a fence that's this much deeper is part of what's around it.
const deep_indent = 4

// Each line is in just one passage, and they stay in order.
pub fn passages(lines: [Str]) -> List<Passage> {
  strays = stray_fences(lines)
  var found = List<Passage>(), prose_start = 0, at = 0
  while at < lines.size {
    if fence_in(lines[at]) is some(opening) and not strays.has(at) {
      if prose_start < at { found.push(:prose(lines[prose_start..at])) }
      block = first_block(opening, lines[at..])
      at += block.lines.size
      prose_start = at
      found.push(:code(block))
    } else {
      at += 1
    }
  }

  if prose_start < at { found.push(:prose(lines[prose_start..])) }
  found
}

// `lines` begins at the opening fence.
fn first_block(take opening: Fence, lines: [Str]) -> CodeBlock {
  match lines[1..].find_where(line => fence_in(line) is some(it) and it.closes(opening)) {
    some(code_size) => CodeBlock { opening, lines: lines[..code_size + 2], is_closed: true }
    none => CodeBlock { opening, lines, is_closed: false }
  }
}

pub fn Passage.lines(self) -> [Str] {
  match self {
    :prose(lines) => lines
    :code(block) => block.lines
  }
}

pub fn CodeBlock.label(self) -> Str { @opening.label }

// What's between its fences, without the first one's indent.
pub fn CodeBlock.code(self) -> Text {
  end = if @is_closed { @lines.size - 1 } else { @lines.size }
  @lines[1..end].map(line => @opening.unindented(line)).join("\n")
}

fn CodeBlock.closing_fence(self) -> Text { " ".repeat(@opening.indent) + @opening.marks }

// Returns the positions of the deeply indented fences that nothing would close before the text is
// back at the margin. It works upwards, since a search down from each could take minutes.
fn stray_fences(lines: [Str]) -> Set<Size> {
  var strays = Set<Size>(), in_reach = Closers {}
  for position, line in reverse lines {
    if line.is_blank() { continue }
    is_deep = width(unicode.split_prefix_where(line, is_in_indent).0) >= deep_indent
    if not is_deep { in_reach.clear() }
    fence = fence_in(line) else continue
    if is_deep and not in_reach.any_closes(fence) { strays.add(position) }
    in_reach.add(fence)
  }

  strays
}

// `indent` is the width of all that's before the marks. `label` is the rest of the line, such as
// "sh", along with any bullet.
data Fence { indent: Int, marks: Str, label: Text }

fn fence_in(line: Str) -> Fence? {
  (bullet, unlisted) = unicode.split_prefix_where(unicode.trim(line), is_in_bullet)
  (marks, rest) = split_marks(unlisted)

  // Backticks that come again on the same line are around a bit of code, and begin no block.
  if marks.size < 3 or (marks.starts_with("`") and rest.has('`')) { return none }
  Fence { indent: width(line.cut_text(marks).0), marks, label: unicode.trim("{bullet}{rest}") }
}

// A shorter, different or deeper fence is part of the code, as when a guide shows some Markdown.
// `Closers` has to agree with this.
fn Fence.closes(self, opening: Fence) -> Bool {
  @is_bare() and @marks.starts_with(opening.marks) and opening.can_end_at(@indent)
}

fn Fence.is_bare(self) -> Bool { @label.is_empty() }
fn Fence.can_end_at(self, indent: Int) -> Bool { indent < @indent + deep_indent }

// Some fences, kept so as to tell at once whether any of them `closes` a block. If the two
// disagreed, an indented fence could swallow the later steps, so markup.tests compares them.
// For each mark, item n is the least indent of a bare fence that has over n of them.
data Closers { least_indents: Map<u8, List<Int>> = Map() }

// This keeps the lists, since it's called for each line at the margin.
fn Closers.clear(edit self) {
  for _, edit indents in @least_indents { indents.clear() }
}

fn Closers.add(edit self, fence: Fence) {
  if not fence.is_bare() { return }
  edit indents = @least_indents.get_or_insert(fence.marks[0], [])
  for edit indent in indents[..min(indents.size, fence.marks.size)] {
    indent = min(indent, fence.indent)
  }

  while indents.size < fence.marks.size { indents.push(fence.indent) }
}

fn Closers.any_closes(self, opening: Fence) -> Bool {
  indents = @least_indents.get(opening.marks[0]) else return false
  indents.get(opening.marks.size - 1) is some(indent) and opening.can_end_at(indent)
}

// Returns a line of this fence's block without the fence's indent. What's left of a tab is spaces.
fn Fence.unindented(self, line: Str) -> Text {
  var removed = 0, start = 0
  for char in line.chars {
    if removed >= @indent or not is_in_indent(char) { break }
    removed += char_width(char)
    start += char.utf8_size()
  }

  " ".repeat(max(0, removed - @indent)) + line[start..]
}

fn is_in_indent(char: Char) -> Bool { char.is_space() or char == '\u{feff}' }

fn width(indent: Str) -> Int {
  var total = 0
  for char in indent.chars { total += char_width(char) }
  total
}

table char_width(char: Char) -> Int {
  '\t'       => deep_indent
  '\u{feff}' => 0  // A byte order mark.
  else       => 1
}

// An item of a list can begin with a fence, as in "1. ```sh".
fn is_in_bullet(char: Char) -> Bool { char is '0'..='9' | '.' | ')' | '-' | '*' | '+' | ' ' | '\t' }

// Returns the backticks or the tildes that a line begins with, and the rest of it.
fn split_marks(line: Str) -> (Str, Str) {
  mark = if line.starts_with("~") { '~' } else { '`' }
  unicode.split_prefix_where(line, it => it == mark)
}

// `depth` is its number of #s.
pub data Heading { depth: Size, title: Text }

// A line that's indented by four spaces is code.
pub fn heading_in(line: Str) -> Heading? {
  (indent, unindented) = unicode.split_prefix_where(line, it => it == ' ')
  (marks, rest) = unicode.split_prefix_where(unindented, it => it == '#')
  (gap, heading) = unicode.split_prefix_where(rest, it => it.is_space())
  if indent.size > 3 or not (1 <= marks.size <= 6) or gap.is_empty() { return none }
  Heading { depth: marks.size, title: titles.without_closing_marks(unicode.trim(heading)) }
}

// Writes a guide as Markdown. Each step is its title and its instructions.
pub fn document(guide_title: Str, steps: [(Text, Text)]) -> Text {
  var text = "# {titles.one_line(guide_title)}\n"
  for i, (title, instructions) in steps {
    text.add("\n## {titles.as_heading(i + 1, title)}\n\n{self_contained(instructions)}\n")
  }

  text
}

// Returns Markdown that reads as a step's instructions do on the page, where a # is only a # and
// code ends with its step.
pub fn self_contained(instructions: Str) -> Text {
  // A text box ends a line at a lone CR too, once this is pasted into it.
  text = instructions.replace("\r\n", "\n").replace("\r", "\n")
  typed = text.lines()
  var lines = List<Text>()
  for passage in passages(typed) {
    for line in passage.lines() {
      if passage is :prose(_) and heading_in(line) is not none {
        lines.push("\\{line.trim()}")
      } else {
        lines.push(line)
      }
    }

    if passage is :code(block) and not block.is_closed { lines.push(block.closing_fence()) }
  }

  lines.join("\n")
}
