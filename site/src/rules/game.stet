// One level being played: its ocean, and the names of its villages.
import unicode
import ./chart { Chart }
import ./ledger { carries_on }
import ./level { Level }
import ./names { Names }
import ./ocean { Ending, Ocean, has_drifted }
import ./people { People }
import ./waters { Waters }

// Undo doesn't turn `next_people` back, so new settlers never inherit the letters or the names of
// those who've gone. The names are kept apart from the chart, which is all that Undo brings back.
pub type Game {
  pub readonly level: Level,
  pub readonly ocean: Ocean,
  pub readonly next_people: Int,
  pub readonly names: Names = Names(),
}
  claim every village in @ocean.waters.chart.villages { village.people.number < @next_people }
  claim every entry in @ocean.ledger.entries { entry.highest_number() < @next_people }
  claim every people, _ in @names.given { people.number < @next_people }
  // The page can change a game only through its methods, so this covers all that it does to one.
  claim every method {
    carries_on((old self).ocean.ledger.entries, @ocean.ledger.entries)
  }

pub fn Game.new(level: Level) -> Game {
  claim result.ocean.ledger.entries.is_empty()
  claim every people: People { result.names.of(people) == people.original_name() }

  chart = level.first_chart()
  Game { level, next_people: number_after(chart), ocean: Ocean(Waters(level.gyre, chart)) }
}

pub fn Game.resumed(level: Level, take ocean: Ocean, next_people: Int) -> Game {
  claim identical(result.ocean, old ocean)

  // A saved count may be too low, so it's raised past everyone who's in the sea or its ledger.
  after_letters = (ocean.ledger.entries.map(entry => entry.highest_number()).max() else -1) + 1
  after_everyone = max(after_letters, number_after(ocean.waters.chart))
  Game { level, ocean, next_people: max(next_people, after_everyone) }
}

fn number_after(chart: Chart) -> Int {
  claim every village in chart.villages { village.people.number < result }

  chart.villages.map(village => Int(village.people.number) + 1).max() else 0
}

pub fn Game.advance(edit self, seconds: F64) -> List<Ending> {
  claim has_drifted(old @ocean, @ocean, seconds)
  claim identical(@names, old @names)

  @ocean.advance(seconds)
}

pub fn Game.rename(edit self, people: People, typed: Str) {
  require people.number < @next_people

  // Every bottle, track and friendship is in the ocean, or is worked out from it.
  claim identical(self, Game { ..old self, names: @names })
  claim every other: People {
    other == people or @names.of(other) == (old @names).of(other)
  }

  spec wanted = unicode.trim(typed)
  claim fails == (unicode.grapheme_count(wanted) > 20)
  claim if fails { identical(self, old self) }
  claim if succeeds and wanted.is_empty() { @names.of(people) == people.original_name() }
  claim if succeeds and not wanted.is_empty() { @names.of(people) == wanted }

  @names.rename(people, typed)
}

pub fn Game.reshape(edit self, chart: Chart) {
  claim identical(@ocean.ledger, old @ocean.ledger) and @ocean.waters.chart == chart
  claim identical(@names, old @names)

  @next_people = max(@next_people, number_after(chart))
  @ocean.reshape(Waters(@level.gyre, chart))
}

pub fn Game.settle(edit self) {
  claim identical(@ocean.ledger, old @ocean.ledger) and identical(@names, old @names)

  // Settlers inherit nobody's name.
  claim every village in @ocean.waters.chart.villages {
    (old @ocean.waters.chart.villages).has(village)
      or @names.of(village.people) == village.people.original_name()
  }

  // Settlers are strangers to everyone: no letter in the ledger is from them or to them.
  claim every village in @ocean.waters.chart.villages {
    (old @ocean.waters.chart.villages).has(village) or every entry in @ocean.ledger.entries {
      entry.from != village.people and entry.fate != :delivered(village.people)
    }
  }

  var chart = copy @ocean.waters.chart
  chart.settle(edit @next_people)
  if chart != @ocean.waters.chart { @reshape(chart) }
}
