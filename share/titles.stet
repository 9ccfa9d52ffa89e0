// What makes two titles the same, and what a title gains and loses in a heading.
//
// Titles are compared in two ways. An update only leaves a step unchanged if its title is the same
// on `one_line`. Matching a new step and pairing by title are looser, and go by `title_key`.
import unicode

// Copying a guide out loses a title's line breaks and the spaces at its ends, so they're no change.
pub fn one_line(title: Str) -> Text { unicode.trim(title).replace("\r", " ").replace("\n", " ") }

// This leaves out case, and all that pasting a title could drop, however often that's done. So it's
// the same for one that was typed.
pub fn title_key(title: Str) -> Text {
  line = one_line(title)
  var kept = line[..]
  loop {
    pasted = unicode.trim(without_number(without_closing_marks(kept)))
    if pasted == kept { return unicode.name_key(kept) }
    kept = pasted
  }
}

// A step's heading in the guide's copy, after the #s. Pasting drops just what this adds.
pub fn as_heading(number: Int, title: Str) -> Text {
  heading = "{number}. {one_line(title)}"

  // The # of "Use C #" would pass for a closing mark, unless a real one follows it.
  if without_closing_marks(heading) == heading { heading } else { "{heading} #" }
}

// A pasted heading loses its number, since steps are numbered by their order.
pub fn without_number(heading: Str) -> Str {
  (number, rest) = unicode.split_prefix_where(heading, it => it is '0'..='9')
  if number.is_empty() { heading } else { rest.strip_prefix(". ") else heading }
}

// The # of "C#" stays, since there's no space before it.
pub fn without_closing_marks(heading: Str) -> Str {
  (title, _) = unicode.split_suffix_where(heading, it => it == '#')
  if title.ends_with(" ") { unicode.trim(title) } else { heading }
}
