// Why the device refuses a call.

part of device

// The geometry leaves no room for any block, once the device has taken its reserve.
pub data TooSmall {}

pub TooSmall is Shown {
  fn text(self) -> Text { "the flash is no larger than the device's own reserve" }
}

// Why a write was refused. After `:waiting`, acknowledge some notices and try again.
pub type WriteError = wrong_size | full | waiting | worn_out

pub WriteError is Shown {
  fn text(self) -> Text {
    match self {
      :wrong_size => "the data isn't the size of a page"
      :full => "the device has no room for another block"
      :waiting => "cleaning is waiting for the host to acknowledge a move"
      :worn_out => "the erase blocks that need cleaning can't be erased again"
    }
  }
}

// The notice that was acknowledged isn't the oldest one that's waiting.
pub data NotOldest {}

pub NotOldest is Shown {
  fn text(self) -> Text { "only the oldest waiting notice can be acknowledged" }
}

// Why a named erase block wasn't cleaned. If several reasons apply, the first is given.
// `:unfinished` has the erase block that the cleaner has to finish before it takes another.
pub type CleanError = outside_flash | unfinished(Int) | not_worth_cleaning | ahead_in_wear

pub CleanError is Shown {
  fn text(self) -> Text {
    match self {
      :outside_flash => "the flash has no erase block of that number"
      :unfinished(taken) => "the cleaner hasn't finished erase block {taken}"
      :not_worth_cleaning => "the erase block isn't full, has no freed page or is worn out"
      :ahead_in_wear => "another erase would take the erase block past the wear gap"
    }
  }
}
