// What the presenter has to narrate.

import ./body { Id }

// Read each of these between an event's `body` and its `other`.
pub type Happening =
  // The body hit the other, and is now part of it.
  | merged_into

pub data Event { time: F64, body: Id, what: Happening, other: Id }
