// What the villages of one sea are called. Nothing else knows a village by its name, so two may
// share one.
import unicode
import ./people { People }

// In characters as a reader counts them, so a flag or a letter with its accents is one.
pub const longest_name = 20

pub data TooLong {}

// A name that's given stays when its village goes, for the sake of old letters and of Undo.
pub type Names { pub readonly given: Map<People, Text> = Map() }
  claim every _, name in @given { not name.is_empty() and unicode.grapheme_count(name) <= 20 }

pub fn Names.new() -> Names { Names {} }

pub fn Names.of(self, people: People) -> Text { @given.get(people) else people.original_name() }

pub fn Names.rename(edit self, people: People, typed: Str) {
  spec wanted = unicode.trim(typed)
  claim fails == (unicode.grapheme_count(wanted) > 20)
  claim if fails { identical(self, old self) }
  claim if succeeds and wanted.is_empty() { @of(people) == people.original_name() }
  claim if succeeds and not wanted.is_empty() { @of(people) == wanted }
  claim every other: People {
    other == people or @given.get(other) == (old @given).get(other)
  }

  name = unicode.trim(typed)
  if unicode.grapheme_count(name) > longest_name { fail TooLong {} }
  if name.is_empty() { _ = @given.swap_remove(people) } else { @given[people] = name }
}
