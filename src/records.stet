// The rows that the server saves. A form shows the message that follows each `where`.

pub type Title = Text
  where not it.is_blank() and it.char_count() <= 120, "Enter a title of up to 120 characters."

pub type Briefing = Text where it.char_count() <= 2_000, "Keep the briefing to 2,000 characters."

pub type Instructions = Text
  where not it.is_blank() and it.char_count() <= 5_000,
    "Enter instructions of up to 5,000 characters."

pub data Guide {
  writer: Text,
  title: Title,
  briefing: Briefing,  // What testers are told before they begin, such as what machine to use.

  // The ids of its steps. One that's taken out is only dropped from here, so its log stays whole.
  order: List<Text> = [],
}

// `version` is the number of the current wording, and the first is 1.
pub data Step { version: Int }

// All that a step says. Its title can give as much away as its instructions, so it's here too.
pub data Wording { title: Title, instructions: Instructions }
