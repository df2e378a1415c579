// The sentences that tell the player what's happening.
import ./rules/ledger { Fate }
import ./rules/town { Contact }
import ./rules/waters { Forecast }

// This follows "letters" or "would".
pub fn outcome(fate: Fate) -> Text {
  match fate {
    :afloat => "circle and reach nobody"
    :delivered(finder) => "wash up on {finder.name()}"
    :lost => "go over the edge"
  }
}

// Says whose letters an edit would send somewhere else.
pub fn changes(before: [Forecast], after: [Forecast]) -> Text {
  var sentences = List<Text>()
  for next in after {
    (people, fate) = (next.village.people, next.track.fate)
    if before.any(now => now.village.people == people and now.track.fate == fate) { continue }
    sentences.push("{people.name()}'s letters would {outcome(fate)}.")
  }

  sentences.join(" ")
}

pub fn status(fate: Fate) -> Text {
  match fate {
    :afloat => "Afloat"
    :delivered(finder) => "Delivered to {finder.name()}"
    :lost => "Lost over the edge"
  }
}

pub fn borrowings(contact: Contact) -> Text {
  culture = contact.people.culture()
  listed(contact.borrowed.map(custom => match custom {
    :roofs => "{culture.roof_name} roofs"
    :trees => "{culture.tree_name}"
    :flag => "the {culture.flag_name} flag"
  }))
}

fn listed(items: [Text]) -> Text {
  if items.size < 2 { return items.join("") }
  "{items[..items.size - 1].join(", ")} and {items[items.size - 1]}"
}
