// The post office's book, which lists every bottle that was ever launched, and what became of it.
import ./people { People }

pub type Fate = afloat | delivered(to: People) | lost

pub data Entry { from: People, fate: Fate }

pub fn Entry.highest_number(self) -> Int {
  if @fate is :delivered(to) { max(@from.number, to.number) } else { @from.number }
}

pub data Tally { afloat: Int = 0, delivered: Int = 0, lost: Int = 0 }

// A bottle is known by its position among the entries, so it can't be listed twice.
pub type Ledger {
  pub readonly entries: List<Entry> = [],
  pub readonly tally: Tally = Tally {},
  arrivals: Map<(People, People), Int> = Map(),
}
  claim @tally.afloat == @entries.count(entry => entry.fate is :afloat)
  claim @tally.delivered == @entries.count(entry => entry.fate is :delivered(_))
  claim @tally.lost == @entries.count(entry => entry.fate is :lost)
  claim @tally.afloat + @tally.delivered + @tally.lost == @entries.size
  claim every route: (People, People) {
    (@arrivals.get(route) else 0) == count_arrivals(@entries, route.0, route.1)
  }
  claim every method { carries_on((old self).entries, @entries) }

// No bottle has dropped out, moved or changed its sender, and none has met a second fate.
pub spec fn carries_on(before: [Entry], after: [Entry]) -> Bool {
  before.size <= after.size and every i, was in before {
    after[i].from == was.from and (was.fate is :afloat or after[i].fate == was.fate)
  }
}

spec fn count_arrivals(entries: [Entry], from: People, to: People) -> Int {
  entries.count(entry => entry == Entry { from, fate: :delivered(to) })
}

pub fn Ledger.new() -> Ledger { Ledger {} }

// Returns the new bottle.
pub fn Ledger.launch(edit self, from: People) -> Int {
  claim @entries == old @entries + [Entry { from, fate: :afloat }]
  claim result == (old @entries).size

  @entries.push(Entry { from, fate: :afloat })
  @tally.afloat += 1
  @entries.size - 1
}

pub fn Ledger.is_afloat(self, bottle: Int) -> Bool {
  0 <= bottle < @entries.size and @entries[bottle].fate is :afloat
}

// Only a bottle that's afloat can meet a fate, so what's delivered or lost stays that way.
pub fn Ledger.record(edit self, bottle: Int, fate: Fate) {
  proved require @is_afloat(bottle)
  claim @entries.size == (old @entries).size
  claim every i, before in old @entries {
    @entries[i] == if i == bottle { Entry { ..before, fate } } else { before }
  }

  match fate {
    :afloat => return
    :lost => @tally.lost += 1
    :delivered(to) => {
      @tally.delivered += 1
      @arrivals.get_or_insert((@entries[bottle].from, to), 0) += 1
    }
  }

  @tally.afloat -= 1
  @entries[bottle].fate = fate
}

pub fn Ledger.letters(self, from: People, to: People) -> Int {
  claim result == count_arrivals(@entries, from, to)

  @arrivals.get((from, to)) else 0
}

pub fn Ledger.are_pen_pals(self, a: People, b: People) -> Bool {
  spec a_wrote = @entries.has(Entry { from: a, fate: :delivered(b) })
  spec b_wrote = @entries.has(Entry { from: b, fate: :delivered(a) })
  claim result == (a != b and a_wrote and b_wrote)

  a != b and @letters(a, b) > 0 and @letters(b, a) > 0
}

// What pen pals borrow from each other, and how many letters they have to read first.
pub table Custom | letters_needed: Int {
  roofs          | 1
  trees          | 2
  flag           | 3
}

pub fn Ledger.has_borrowed(self, borrower: People, lender: People, custom: Custom) -> Bool {
  // However many letters come one way, nobody copies a stranger.
  claim if result { @are_pen_pals(lender, borrower) }

  // It's the letters that the borrower has received that count, and not those that it has sent.
  spec received = count_arrivals(@entries, lender, borrower)
  claim if @are_pen_pals(lender, borrower) {
    result == match custom {
      :roofs => true
      :trees => received >= 2
      :flag => received >= 3
    }
  }

  @are_pen_pals(borrower, lender) and @letters(lender, borrower) >= custom.letters_needed
}
