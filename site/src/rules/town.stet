// What the ledger means for each village: who it has heard from, and what it has borrowed.
import ./chart { Village, lives_in }
import ./ledger { Custom, Ledger }
import ./people { Culture, People }

// Another village that at least one letter has gone to or come from.
pub data Contact {
  people: People,
  sent: Int,
  received: Int,
  is_pen_pal: Bool,
  borrowed: List<Custom>,
}

pub data Town { village: Village, contacts: List<Contact> }

pub fn towns(villages: [Village], ledger: Ledger) -> List<Town> {
  claim result.size == villages.size
  claim every i, town in result { town.village == villages[i] }
  claim every town in result {
    every other in town.contacts { is_true_to(ledger, town.village.people, other) }
  }

  claim every town in result {
    every them: People {
      (any other in town.contacts { other.people == them })
        == (lives_in(villages, them)
          and ledger.letters(town.village.people, them) + ledger.letters(them, town.village.people)
            > 0)
    }
  }

  villages.map(village => {
    everyone = villages.map(other => contact(ledger, village.people, other.people))
    Town { village, contacts: everyone.filter(other => other.sent > 0 or other.received > 0) }
  })
}

spec fn is_true_to(ledger: Ledger, us: People, other: Contact) -> Bool {
  other.sent == ledger.letters(us, other.people)
    and other.received == ledger.letters(other.people, us)
    and other.is_pen_pal == ledger.are_pen_pals(us, other.people)
    and every custom: Custom {
      other.borrowed.has(custom) == ledger.has_borrowed(us, other.people, custom)
    }
}

fn contact(ledger: Ledger, us: People, them: People) -> Contact {
  claim result.is_pen_pal or result.borrowed.is_empty()
  claim result.people == them and is_true_to(ledger, us, result)

  Contact {
    people: them,
    sent: ledger.letters(us, them),
    received: ledger.letters(them, us),
    is_pen_pal: ledger.are_pen_pals(us, them),
    borrowed: Custom.all.filter(custom => ledger.has_borrowed(us, them, custom)),
  }
}

// Whose roofs, trees or flags the town has, beginning with its own.
pub fn Town.styles(self, custom: Custom) -> List<Culture> {
  claim result.first() == @village.people.culture()
  claim every culture: Culture {
    result.has(culture)
      == (culture == @village.people.culture() or any other in @contacts {
        other.people.culture() == culture and other.borrowed.has(custom)
      })
  }

  lenders = @contacts.filter(other => other.borrowed.has(custom))
  [@village.people.culture()] + lenders.map(lender => lender.people.culture())
}

// Each pair of pen pals, once.
pub fn friendships(villages: [Village], ledger: Ledger) -> List<(People, People)> {
  claim every pair in result {
    pair.0.number < pair.1.number and ledger.are_pen_pals(pair.0, pair.1)
  }

  claim every a in villages {
    every b in villages {
      if a.people.number < b.people.number and ledger.are_pen_pals(a.people, b.people) {
        result.has((a.people, b.people))
      }
    }
  }

  pairs = villages.flat_map(us => villages.map(them => (us.people, them.people)))
  pairs.filter(((us, them)) => us.number < them.number and ledger.are_pen_pals(us, them))
}
