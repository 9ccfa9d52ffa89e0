import ./outline { TypedStep }
import ./records { Instructions, Title }

// Each is written "title/instructions".
fn wordings(texts: [Str]) -> List<Wording> {
  texts.map(text => {
    (title, some(instructions)) = text.cut('/') else panic("it has a slash")
    Wording { title: Title(Text(title)), instructions: Instructions(Text(instructions)) }
  })
}

fn headed(sections: [Wording]) -> List<Pasted> {
  sections.flat_map(it => outline.pasted_in("## {it.title}\n{it.instructions}"))
}

fn numbered(steps: [Wording]) -> List<(Text, Wording)> {
  List.filled_by(steps.size, i => ("{i + 1}", steps[i]))
}

// Returns the number of each section's step, or "-" if it has none.
fn partners(sections: [Pasted], steps: [Wording], choices: [Choice] = []) -> List<Text> {
  with_ids = numbered(steps)
  pair(sections, with_ids, fitting(choices, sections.size, with_ids.map(it => it.0)))
    .map(it => if it is :paired(id, _) { id } else { "-" })
}

fn expect_unchanged_and_in_place(sections: [Pasted], steps: [Wording]) {
  with_ids = numbered(steps)
  expect pair(sections, with_ids, []) == with_ids.map(it => Pairing.paired(it.0, true))
}

fn paired(sections: [Str], steps: [Str], choices: [Choice] = []) -> Text {
  partners(headed(wordings(sections)), wordings(steps), choices).join(" ")
}

pub fn choose(section: Size, target: Target) -> Choice { Choice { section, target } }

test "each round is over before the next begins" {
  expect paired(["Linux/Start"], ["Linux/Install", "Linux/Start"]) == "2"
  expect paired(["Linux/Stop", "Linux/Start"], ["Linux/Start"]) == "- 1"
  expect paired(["Run/Start", " LINUX/Stop"], ["Linux/Start"]) == "- 1"
  expect paired(["Run/ Start\u{a0}", "Run/start"], ["Linux/Start", "Mac/Start"]) == "1 -"
  expect paired(["Cafe\u{301}/Go"], ["Cafe/Sit", "Café/Sit"]) == "2"
}

test "numbers at the start of a title don't count in the round by title" {
  expect paired(["B/x", "7. 8. a/y"], ["1. A/1", "2. 3. B/2"]) == "2 1"
  expect paired(["A/x"], ["1) A/1"]) == "-"
}

test "of steps that differ only in their numbers, each gets the heading that's meant for it" {
  steps = ["A/x", "1. A/x"]
  expect paired(["1. A/x", "A/x"], steps) == "2 1"
  expect paired(["1. A/x", "2. 1. A/x"], steps) == "1 2"
  expect paired(["1. A/x", "2. 1. A/x"], steps.reversed()) == "2 1"
  expect paired(["1. A/x", "2. A/x"], steps.reversed()) == "1 2"
  expect paired(["5. A/x"], ["2. A/x", "5. A/x"]) == "2"
}

test "a choice breaks only the pairs that it has to" {
  (sections, steps) = (["A/x", "A/y", "B/z"], ["A/1", "A/2", "B/3"])
  expect paired(sections, steps) == "1 2 3"
  expect paired(sections, steps, [choose(0, :new)]) == "- 2 3"
  expect paired(sections, steps, [choose(0, :step("3"))]) == "3 2 -"
}

test "a step that a choice frees goes to a section that fits it and has none" {
  expect paired(["A/Hello", "A/y"], ["A/x"], [choose(0, :left_out)]) == "- 1"
  expect paired(["A/x", "A/y"], ["A/1", "A/2"], [choose(0, :step("2"))]) == "2 1"
}

test "a choice is dropped if its section or step has gone, or a later one overrides it" {
  kept = [choose(1, :step("a")), choose(2, :left_out)]
  dropped = [choose(0, :step("a")), choose(2, :new), choose(3, :new)]
  expect fitting(dropped[..] + kept + [choose(1, :step("gone"))], 3, ["a", "b"]) == kept
}

// So few that they often meet.
table Sample | text: Str {
  lower      | "port"
  upper      | "PORT"
  spaced     | " port "
  other      | "start"
}

fn sampled(drawn: [(Sample, Sample)]) -> List<Wording> {
  drawn.flat_map(it => wordings(["{it.0.text}/{it.1.text}"]))
}

test "with no choices, the pairs are those of a plain version of the three rounds" (
  drawn_sections: [(Sample, Sample)],
  drawn_steps: [(Sample, Sample)],
) {
  (sections, steps) = (sampled(drawn_sections), sampled(drawn_steps))
  var expected = List.filled(sections.size, Text("-"))
  for round in 1..=3 {
    for i, section in sections {
      for j, step in steps {
        (title, step_title) = (section.title.trim(), step.title.trim())
        has_same_text = section.instructions.trim() == step.instructions.trim()
        is_fit = match round {
          1 => title == step_title and has_same_text
          2 => title.lower_ascii() == step_title.lower_ascii()
          else => has_same_text
        }

        if is_fit and expected[i] == "-" and not expected.has("{j + 1}") { expected[i] = "{j + 1}" }
      }
    }
  }

  expect partners(headed(sections), steps) == expected
}

table Number | text: Str {
  unnumbered | ""
  first      | "1. "
  second     | "2. "
  both       | "2. 1. "
}

test "steps are left unchanged and in place by their own titles, and by their copy, however they're numbered" (
  numbers: [Number],
  is_copied: Bool,
) {
  if numbers.is_empty() { return }
  steps = numbers.flat_map(it => wordings(["{it.text}Reboot/Do it."]))
  sections = if is_copied { outline.pasted_in(outline.copied(steps)) } else { headed(steps) }
  expect_unchanged_and_in_place(sections, steps)
}

test "a guide's copy leaves each step unchanged and in place, whatever was typed" (
  typed: [TypedStep],
  is_from_windows: Bool,
) {
  steps = typed.filter_map(it => it.wording())
  if steps.is_empty() { return }
  text = outline.copied(steps).replace("\n", if is_from_windows { "\r\n" } else { "\n" })
  sections = outline.pasted_in(text, saved: steps.map(it => it.instructions))
  expect_unchanged_and_in_place(sections, steps)
}

test "steps that are copied out alike each keep their own place" {
  steps = wordings(["A/Run:\n# sh k", "A/Run:\n\\# sh k", "A/Run:\n  # sh k"])
  sections = outline.pasted_in(outline.copied(steps), saved: steps.map(it => it.instructions))
  expect_unchanged_and_in_place(sections, steps)
}

test "any other difference is a rewrite" {
  (section, step): (Str, Str) = each(
    ("a/Run it.", "A/Run it."),
    ("Use C/Run it.", "Use C #/Run it."),
    ("A/Run it.", "1. A/Run it."),
    ("2. A/Run it.", "1. A/Run it."),
    ("1. A/Run it now.", "1. A/Run it."),
    ("A/Run  it.", "A/Run it."),
    ("A/Run:\n  sh k", "A/Run:\nsh k"),
    ("A/Run:\n\nsh k", "A/Run:\nsh k"),
    ("A/```\n\\# sh k\n```", "A/```\n# sh k\n```"),
  )
  expect pair(headed(wordings([section])), numbered(wordings([step])), [choose(0, :step("1"))])
    == [:paired("1", false)]
}
