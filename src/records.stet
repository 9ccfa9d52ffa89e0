// The rows that the server saves. A form shows the message that follows each `where`.

pub type Title = Text
  where not it.is_blank() and it.char_count() <= 120, "Enter a title of up to 120 characters."

pub type Briefing = Text where it.char_count() <= 2_000, "Keep the briefing to 2,000 characters."

// The briefing is what testers are told before they begin, such as what machine to use.
pub data Guide { writer: Text, title: Title, briefing: Briefing }
