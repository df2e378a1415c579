// What the ledger means for each village: who it has heard from, and what it has borrowed.
import ./chart { Village }
import ./ledger { Custom, Ledger }
import ./people { Culture, People }

// Another village that at least one letter has gone to or come from.
pub data Contact {
  people: People,
  sent: Int,
  received: Int,
  is_pen_pal: Bool,
  borrowed: List<Custom>,
}

pub data Town { village: Village, contacts: List<Contact> }

pub fn towns(villages: [Village], ledger: Ledger) -> List<Town> {
  villages.map(village => {
    everyone = villages.map(other => contact(ledger, village.people, other.people))
    Town { village, contacts: everyone.filter(other => other.sent > 0 or other.received > 0) }
  })
}

fn contact(ledger: Ledger, us: People, them: People) -> Contact {
  claim result.is_pen_pal == ledger.are_pen_pals(us, them)
  claim result.is_pen_pal or result.borrowed.is_empty()

  Contact {
    people: them,
    sent: ledger.letters(us, them),
    received: ledger.letters(them, us),
    is_pen_pal: ledger.are_pen_pals(us, them),
    borrowed: Custom.all.filter(custom => ledger.has_borrowed(us, them, custom)),
  }
}

// Whose roofs, trees or flags the town has, beginning with its own.
pub fn Town.styles(self, custom: Custom) -> List<Culture> {
  lenders = @contacts.filter(other => other.borrowed.has(custom))
  [@village.people.culture()] + lenders.map(lender => lender.people.culture())
}

// Each pair of pen pals, once.
pub fn friendships(settled: [Town]) -> List<(People, People)> {
  settled.flat_map(town => {
    us = town.village.people
    friends = town.contacts.filter(other => other.is_pen_pal and us.number < other.people.number)
    friends.map(friend => (us, friend.people))
  })
}
