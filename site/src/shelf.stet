// The browser's storage, which any tab can read, and only the one whose turn it is can write.
import page
import ./rules/turn { Stored, Turn }

pub const save_key = "post-by-ocean-current"
const signature_key = "post-by-ocean-current.tab"

// Every name has the same length, so a browser whose storage is full can still swap one for
// another.
var name = page.uuid()

// The page takes its first turn as it opens.
var turn = Turn.over

pub live is_waiting = @turn is :over

pub fn take_turn() {
  @turn = :signed
  if sign() { return }

  // Rubbing out the last signature needs no room, and stops the tab that made it.
  _ = Storage.set(:local, signature_key, none)
  @turn = :unsigned(stored())
}

fn sign() -> Bool { Storage.set(:local, signature_key, @name) }

pub fn stored() -> Stored {
  Stored { signature: Storage.get(:local, signature_key), save: Storage.get(:local, save_key) }
}

// A tab that was frozen has heard nothing, so this always looks in storage.
pub fn check_turn() -> Bool {
  if not @turn.lasts(@name, stored()) { @turn = :over }
  @turn is not :over
}

// Returns false if it's another tab's turn, or the browser refuses.
pub fn write(key: Str, text: Str) -> Bool {
  claim before Storage.set(_, _, _) { last check_turn() returned true }

  if not check_turn() { return false }

  // Signing again when there's no need could cover the name of a tab that's just opening.
  if stored().signature != @name and not sign() { return false }
  @turn = :signed
  Storage.set(:local, key, text)
}
