// Splits a Markdown draft into steps, one for each heading.
import calls
import ./records { Instructions, Title, Wording }

data Section { heading: Text, lines: List<Text> = [] }

// A heading with nothing under it, such as the document's own title, isn't a step.
pub fn steps_in(draft: Str) -> List<Wording> {
  found = sections(draft).filter(section => section.lines.any(line => not line.is_blank()))
  if found.is_empty() {
    fail refusal("There are no steps in that. Give each a heading, and some text under it.")
  }

  found.map(section => wording(section))
}

fn sections(draft: Str) -> List<Section> {
  var found = List<Section>(), is_code = false
  for line in draft.lines() {
    if line.trim().starts_with("```") { is_code = not is_code }

    // In code, a # begins a comment.
    if not is_code and heading_in(line) is some(heading) {
      found.push(Section { heading })
    } else if not found.is_empty() {
      found[found.size - 1].lines.push(line)
    } else if not line.is_blank() {
      fail refusal(
        "Begin with a heading, such as “## Download it”. An introduction can go in the briefing."
      )
    }
  }

  found
}

// A number in front is dropped, since the steps are numbered by their order.
fn heading_in(line: Str) -> Text? {
  (marks, rest) = line.cut(' ')
  if marks.is_empty() or marks != "#".repeat(marks.size) { return none }
  heading = (try rest).trim()
  (number, title) = heading.cut_text(". ")
  Text(if number.parse_digits(10) is not none { title else heading } else { heading })
}

fn wording(section: Section) -> Wording {
  name = section.heading.first_bytes(40)
  Wording {
    title: Title.of(section.heading)
      else fail refusal("The heading “{name}” has to have 1 to 120 characters."),
    instructions: Instructions.of(Text(section.lines.join("\n").trim()))
      else fail refusal("The step “{name}” is over 5,000 characters. Split it in two."),
  }
}

fn refusal(message: Str) -> calls.CallError { calls.invalid(message, field: "draft") }
