test "each heading with text under it is a step, and a comment in code isn't one" {
  draft = "# Kestrel\n\n## 1. Unpack\nRun:\n```\n# as root\ntar xf k\n```\n\n### Use v2. It's new\r\n#1 rule.\r\n"
  expect steps_in(draft) == [
    Wording { title: "Unpack", instructions: "Run:\n```\n# as root\ntar xf k\n```" },
    Wording { title: "Use v2. It's new", instructions: "#1 rule." },
  ]
}

test "text that would be lost or wouldn't fit is refused" {
  expect steps_in("Welcome.\n## Unpack\nDo it.") fails e
    and e.message.starts_with("Begin with a heading")
  expect steps_in(each("", "# Kestrel\n")) fails e and e.message.starts_with("There are no steps")
  expect steps_in("# Unpack\n{"x".repeat(5_001)}") fails e
    and e.message.contains("“Unpack” is over 5,000")
  expect steps_in("# {"x".repeat(121)}\nDo it.") fails e
    and e.message.contains("1 to 120 characters")
}
