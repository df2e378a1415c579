// Which tab runs the post. A tab takes its turn by signing its name in the browser's storage.

// What's in storage: the name of the tab that signed last, and the text of the save.
pub data Stored { signature: Text? = none, save: Text? = none }

// A tab whose signature was refused, as when storage is full, remembers what it found there.
pub type Turn = signed | unsigned(found: Stored) | over

pub fn Turn.lasts(self, tab: Str, now: Stored) -> Bool {
  // A tab that's waiting doesn't start again by itself, whatever the others do.
  claim if self is :over { not result }

  // No tab plays on over what another has saved since its turn began.
  claim if result and now.save is not none { now.signature == tab or self == :unsigned(now) }

  // A tab plays for as long as nobody else has written, even if it can't save.
  claim if (self is :signed and now.signature == tab) or self == :unsigned(now) { result }

  // If storage has been cleared, there's nobody to give way to.
  is_empty = now == Stored {}
  match self {
    :signed => now.signature == tab or is_empty
    :unsigned(found) => now == found or is_empty
    :over => false
  }
}
