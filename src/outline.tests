test "each heading with text under it is a step, and a comment in code isn't one" {
  draft = "# Kestrel\n\n## 1. Unpack\nRun:\n```\n# as root\ntar xf k\n```\n\n### Use v2. It's new\r\n#1 rule.\r\n"
  expect steps_in(draft) == [
    Wording { title: "Unpack", instructions: "Run:\n```\n# as root\ntar xf k\n```" },
    Wording { title: "Use v2. It's new", instructions: "#1 rule." },
  ]
}

fn titles(draft: Str) -> List<Text> { steps_in(draft).map(step => Text(step.title)) }

test "code doesn't run two steps together, or cut one in two" {
  code = each(
    "```brew install k```",
    "~~~\n# as root\n# online\nsh k\n~~~",
    "````\n```\n# Hi\n```\n````",
  )
  expect titles("## Install\n{code}\n## Launch\nRun it.") == ["Install", "Launch"]
}

test "a block of code that's never closed is refused, since it would swallow the later steps" {
  expect steps_in("## Install\n```\nsh k\n## Launch\nRun it.") fails e
    and e.message.contains("“Install” has a block of code that's never closed")
}

test "text that would be lost or wouldn't fit is refused" {
  expect steps_in("Welcome.\n## Unpack\nDo it.") fails e
    and e.message.starts_with("Begin with a heading")
  expect steps_in(each("", "# Kestrel\n")) fails e and e.message.starts_with("There are no steps")
  expect steps_in("# Unpack\n{"x".repeat(5_001)}") fails e
    and e.message.contains("“Unpack” is over 5,000")
  expect steps_in("# {"x".repeat(121)}\nDo it.") fails e
    and e.message.contains("1 to 120 characters")
}
