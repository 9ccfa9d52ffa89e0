// Splits a Markdown draft into steps, one for each heading, and reads a guide's own copy back as
// the words that it was made from.
import calls
import unicode
import ../share/markup
import ../share/titles { without_number }
import ./records { Instructions, Title, Wording }

// `lines` begins at the first that isn't blank.
data Section { heading: Text, depth: Size, lines: List<Text> = [] }

// `heading` still has the number that the wording's title has lost.
pub data Pasted { heading: Text, wording: Wording }

pub fn steps_in(draft: Str) -> List<Wording> { pasted_in(draft).map(it => it.wording) }

// A heading with no text is only skipped if the next is deeper, as after a document's title.
// Text that's just what one of the `saved` instructions is copied out as stands for those.
pub fn pasted_in(draft: Str, saved: [Instructions] = []) -> List<Pasted> {
  found = sections(draft)
  if found.is_empty() {
    fail refusal("There are no steps in that. Give each a heading, and some text under it.")
  }

  originals = Map.of(saved, it => (as_pasted(it), it))
  var steps = List<Pasted>()
  for i, section in found {
    if not section.lines.is_empty() {
      steps.push(Pasted { heading: section.heading, wording: wording(section, originals) })
    } else if not (found.get(i + 1) is some(next) and next.depth > section.depth) {
      fail refusal("The heading “{section.name()}” has no text. Put some under it.")
    }
  }

  steps
}

// What instructions become when they're copied out and pasted back.
pub fn as_pasted(instructions: Str) -> Text {
  sections("# Step\n{markup.self_contained(instructions)}")[0].text()
}

fn sections(draft: Str) -> List<Section> {
  all_lines = draft.lines()
  var found = List<Section>()
  for passage in markup.passages(without_front_matter(all_lines)) {
    for line in passage.lines() {
      // In code, a # begins a comment.
      if passage is :prose(_) and markup.heading_in(line) is some(heading) {
        found.push(Section { heading: heading.title, depth: heading.depth })
      } else if not found.is_empty() {
        edit lines = found[found.size - 1].lines
        if not (lines.is_empty() and line.is_blank()) { lines.push(line) }
      } else if not line.is_blank() {
        fail refusal(
          "Begin with a heading, such as “## Download it”. An introduction can go in the briefing."
        )
      }
    }

    // It would take in all the later steps, and testers would read those early.
    if passage is :code(block) and not block.is_closed and found.last() is some(section) {
      fail refusal("The step “{section.name()}” has a block of code that's never closed.")
    }
  }

  found
}

// If there's a heading between the two rules, they may be around a step, which mustn't be lost.
fn without_front_matter(lines: [Str]) -> [Str] {
  if not (lines.first() is some(first) and is_rule(first)) { return lines }
  size = lines[1..].find_where(is_rule) else return lines
  if lines[1..size + 1].any(line => markup.heading_in(line) is not none) { return lines }
  lines[size + 2..]
}

fn is_rule(line: Str) -> Bool { line.starts_with("---") and line[3..].is_blank() }

fn Section.name(self) -> Str { without_number(@heading).first_bytes(40) }

// The first line keeps its indent, which can be part of a command or a file.
fn Section.text(self) -> Text {
  Text(unicode.split_suffix_where(@lines.join("\n"), it => it.is_space()).0)
}

// A copy can be longer than its original, so it's the original that has to fit.
fn wording(section: Section, originals: Map<Text, Instructions>) -> Wording {
  text = section.text()
  Wording {
    title: Title.of(without_number(section.heading))
      else fail refusal("The heading “{section.name()}” has to have 1 to 120 characters."),
    instructions: Instructions.of(originals.get(text) else text)
      else fail refusal("The step “{section.name()}” is over 5,000 characters. Split it in two."),
  }
}

fn refusal(message: Str) -> calls.CallError { calls.invalid(message, field: "draft") }
