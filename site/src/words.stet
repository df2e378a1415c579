// The sentences that tell the player what's happening.
import ./rules/chart { Chart, Refusal }
import ./rules/ledger { Fate }
import ./rules/level { Level }
import ./rules/limits { Limits, NewLand }
import ./rules/names { Names }
import ./rules/people { People }
import ./rules/salvage { Damage }
import ./rules/tools { Tool }
import ./rules/town { Contact }
import ./rules/track { Track }
import ./rules/waters { Forecast }

// This follows "letters" or "would".
pub fn outcome(way: Track, names: Names) -> Text {
  match way.fate {
    :afloat if way.stays_put() => "lie still by the beach"
    :afloat => "circle and reach nobody"
    :delivered(finder) => "wash up on {names.shown(finder)}"
    :lost => "go over the edge"
  }
}

pub fn whereabouts(forecast: Forecast, names: Names) -> Text {
  said = outcome(forecast.track, names)
  number = forecast.number() else return "Letters {said}"
  "Beach {number}: letters {said}"
}

// Says which villages and beaches an edit would take away, and whose letters it would send
// somewhere else. Each beach goes by the number that it has now, which is the one on the sea.
pub fn changes(before: [Forecast], after: [Forecast], names: Names) -> Text {
  var sentences = List<Text>()
  for now in before {
    if same_beach(after, now) is not none { continue }
    name = names.shown(now.village.people)

    // A village has its first beach for as long as it lasts.
    sentences.push(match now.beach {
      :first => "{name} would leave the sea."
      :extra(_) => "{name} would lose beach {now.number() else continue}."
    })
  }

  for next in after {
    (name, said) = (names.shown(next.village.people), outcome(next.track, names))
    now = same_beach(before, next)
    if now is some(same) and end_alike(same.track, next.track) { continue }
    sentences.push(
      if now is some(same) and same.number() is some(number) {
        "{name}'s letters from beach {number} would {said}."
      } else if next.beach is :first {
        "{name}'s letters would {said}."
      } else {
        "Letters from here would {said}."
      }
    )
  }

  sentences.join(" ")
}

// Two villages may share a name, so the words for two tracks can't tell this.
fn end_alike(a: Track, b: Track) -> Bool {
  a.fate == b.fate and (a.fate is not :afloat or a.stays_put() == b.stays_put())
}

fn same_beach(forecasts: [Forecast], wanted: Forecast) -> read Forecast? {
  forecasts.first_where(other => {
    other.village.people == wanted.village.people and other.beach == wanted.beach
  })
}

pub fn new_beach(owner: People, names: Names) -> Text { "{names.shown(owner)} has a new beach." }

pub fn status(fate: Fate, names: Names) -> Text {
  match fate {
    :afloat => "Afloat"
    :delivered(finder) => "Delivered to {names.shown(finder)}"
    :lost => "Lost over the edge"
  }
}

pub fn borrowings(contact: Contact) -> Text {
  culture = contact.people.culture()
  listed(contact.borrowed.map(custom => match custom {
    :roofs => "{culture.roof_name} roofs"
    :trees => "{culture.tree_name}"
    :flag => "the {culture.flag_name} flag"
  }))
}

pub fn damage(found: Damage) -> Text {
  match found {
    :seas(levels) => {
      titles = listed(levels.map(level => "“{level.title}”"))
      if levels.size == 1 {
        "The save of {titles} couldn't be read, so that sea starts afresh."
      } else {
        "The saves of {titles} couldn't be read, so those seas start afresh."
      }
    }
    :other => "Part of your save couldn't be read. The rest has been kept."
    :everything => "Your save couldn't be read, so every sea starts afresh."
  }
}

fn listed(items: [Text]) -> Text {
  if items.size < 2 { return items.join("") }
  "{items[..items.size - 1].join(", ")} and {items[items.size - 1]}"
}

pub fn brief(level: Level, names: Names) -> Text {
  // These are the villages that the sea began with, in its map's reading order.
  called = level.first_chart().villages.map(village => names.shown(village.people))
  match level {
    :open_sea =>
      "Click or drag to raise land, and bend the dotted tracks until every island has a pen pal."
    :anybody_there => "{called[0]} has nobody to write to. Raise an island of four tiles on its track, and settlers will come."
    :no_reply => "{called[1]} gets every letter, but its answers drift right past {called[0]}. One rock could change that."
    :edge_of_the_world => "Everything that {called[0]} writes goes over the edge. Bend the current inward, so that it reaches {called[1]}."
    :chain_letter => "Make one loop of tracks, so that letters go from each island to the next and back to the first."
    :threes_company => "Make all three pen pals with each other. A letter that has arrived still counts when you move your rocks."
    :two_eyes => "This sea turns round two eyes. Land that you add to an island reaches out into other currents."
    :grand_tour =>
      "Four islands, two eyes and three tiles. Send one chain of letters all the way round."
    :return_of_post => "Nobody gets an answer. Add two beaches, so that every village has a pen pal, with tracks both ways at once."
  }
}

pub fn hint(tool: Tool, limits: Limits, chart: Chart) -> Text {
  hint_for(tool, limits.new_land(), limits.allows_beaches(), chart.is_full())
}

table hint_for(tool: Tool, new_land: NewLand, allows_beaches: Bool, is_full: Bool) -> Str {
  :add_beach  | _        | true  | _     => "Pick a marked tile to add a beach, or an extra beach to remove it."
  :add_beach  | _        | false | _     => Refusal.no_beaches.reason
  _           | :nothing | _     | _     => "The land and the first beaches stay put here. Pick “Add beach”."
  :raise      | _        | _     | true  => "This sea holds eight villages, so new land stays bare rock."
  :raise      | :islands | _     | false => "A lone rock steers the current. Four tiles together draw settlers."
  :raise      | :rocks   | _     | false => "A rock beside a track pushes it away. A tile on a coast reaches out to catch it."
  :dig        | _        | _     | _     => "Click or drag over land to give it back to the sea."
  :turn_beach | :islands | _     | _     => "Click an island to move its beach to the next side."
  :turn_beach | :rocks   | _     | _     => "These villages like their beaches where they are. Move the current instead."
}
