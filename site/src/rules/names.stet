// What the villages of one sea are called. Nothing else knows a village by its name, so two may
// share one.
import unicode
import ./people { People }

// In characters as a reader counts them, so a flag or a letter with its accents is one.
pub const longest_name = 20

pub data TooLong {}

// A name that's given stays when its village goes, for the sake of old letters and of Undo.
pub type Names { pub readonly given: Map<People, Text> = Map() }
  claim every _, name in @given { not name.is_empty() and unicode.grapheme_count(name) <= 20 }

pub fn Names.new() -> Names { Names {} }

pub fn Names.of(self, people: People) -> Text { @given.get(people) else people.original_name() }

// The name for a sentence or the sea. One that reads from right to left goes between two invisible
// marks, without which its punctuation and the words beside it would change places.
pub fn Names.shown(self, people: People) -> Text {
  name = @of(people)
  for character in name.chars {
    if turns_text_round(character) { return "\u{2068}{name}\u{2069}" }
  }

  name
}

// Unicode's blocks for right-to-left scripts, and its controls for direction.
fn turns_text_round(character: Char) -> Bool {
  character is '\u{590}'..='\u{8ff}' | '\u{fb1d}'..='\u{fdff}' | '\u{fe70}'..='\u{fefc}'
    or character is '\u{10800}'..='\u{10fff}' | '\u{1e800}'..='\u{1efff}'
    or character is '\u{200f}' | '\u{202a}'..='\u{202e}' | '\u{2066}'..='\u{2069}'
}

pub fn Names.rename(edit self, people: People, typed: Str) {
  spec wanted = unicode.trim(typed)
  claim fails == (unicode.grapheme_count(wanted) > 20)
  claim if fails { identical(self, old self) }
  claim if succeeds and wanted.is_empty() { @of(people) == people.original_name() }
  claim if succeeds and not wanted.is_empty() { @of(people) == wanted }
  claim every other: People {
    other == people or @given.get(other) == (old @given).get(other)
  }

  name = unicode.trim(typed)
  if unicode.grapheme_count(name) > longest_name { fail TooLong {} }
  if name.is_empty() { _ = @given.swap_remove(people) } else { @given[people] = name }
}
