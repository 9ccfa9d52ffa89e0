// What a lamp can show. src/lamps.stet works out which.

pub type Lamp =
  | green  // A fresh reader has passed the current wording.
  | red    // It has stopped someone.
  | amber  // It took a guess or outside help.
  | blue   // It has only worked for people who already knew the step.
  | dark   // Nobody has logged it.
