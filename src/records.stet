// The rows that the server saves. A form shows the message that follows each `where`.

pub type Title = Text
  where not it.is_blank() and it.char_count() <= 120, "Enter a title of up to 120 characters."

pub type Briefing = Text where it.char_count() <= 2_000, "Keep the briefing to 2,000 characters."

pub type Instructions = Text
  where not it.is_blank() and it.char_count() <= 5_000,
    "Enter instructions of up to 5,000 characters."

pub data Guide {
  writer: Text,
  title: Title,
  briefing: Briefing,  // What testers are told before they begin, such as what machine to use.
  invitation: Text,    // The code in the link by which testers join.
  is_sample: Bool = false,
  // Whether its testing is over, so that nothing more is opened or logged.
  is_closed: Bool = false,

  // The ids of its steps. One that's taken out is only dropped from here, so its log stays whole.
  order: List<Text> = [],
}

pub data Step {
  version: Int,           // The number of the current wording. The first is 1.
  is_held: Bool = false,  // Whether those who haven't opened it have to wait before it.
}

// All that a step says. Its title can give as much away as its instructions, so it's here too.
pub data Wording { title: Title, instructions: Instructions }

// Someone who is removed keeps their row, so that the log still has their name.
pub data Tester { name: Text, is_removed: Bool = false }

// `rereading` is for someone who was already past a step, and has opened its rewrite.
pub type Stage = reading | stopped | past | rereading

// The record that a tester has been shown a step. It's saved before the words are sent.
pub data Sighting {
  first_version: Int,
  version: Int,  // The latest that they've opened, which their next entry will be about.
  stage: Stage = :reading,
  entry_count: Size = 0,
} where stage is :reading or entry_count > 0  // Nobody gets past a step without logging it.

// The record that a tester already knew a step as it was added. They had seen one that it matched,
// or the one that it was split from. They count as having seen an earlier version, though they
// still have to open this one.
pub data OldReader {}

pub type Outcome = worked | guessed | helped | stopped

pub data Entry {
  tester: Text,
  step: Text,
  version: Int,
  outcome: Outcome,
  // Whether this is their first try, at the first wording that they saw. It never is for an
  // `OldReader`, who knew the step from one that it matched or was split from.
  is_first_sight: Bool,
  at: Moment,
}

pub type Note = Text where it.char_count() <= 2_000, "Keep the note to 2,000 characters."
