// What a level asks for, and how near the player is to it.
import ./ledger { Entry, Fate, Ledger }
import ./people { People }
import ./waters { Forecast }

pub table Goal | unit: Str {
  a_pal_each   | "islands with a pen pal"
  all_pals     | "pairs of pen pals"
  chain_letter | "links in the chain"
  both_ways    | "villages writing both ways"
}

// Where a track leads now. A village has one for each of its beaches.
pub data Route { from: People, fate: Fate }

pub fn routes_of(forecasts: [Forecast]) -> List<Route> {
  forecasts.map(forecast => Route { from: forecast.village.people, fate: forecast.track.fate })
}

fn villages_of(routes: [Route]) -> List<People> {
  claim every people: People {
    result.has(people) == routes.any(route => route.from == people)
  }

  claim every i in 0..result.size {
    every j in 0..i { result[i] != result[j] }
  }

  var everyone = List<People>()
  for route in routes {
    if not everyone.has(route.from) { everyone.push(route.from) }
  }

  everyone
}

pub data Progress { done: Int, needed: Int }

pub fn Progress.is_complete(self) -> Bool { @done >= @needed }

pub fn Goal.progress(self, routes: [Route], ledger: Ledger) -> Progress {
  spec villages = villages_of(routes)
  claim if self is :a_pal_each and result.is_complete() { each_has_a_pal(villages, ledger) }
  claim if self is :all_pals and villages.size == 3 and result.is_complete() {
    all_three_are_pals(villages, ledger)
  }

  claim if self is :both_ways {
    result.is_complete() == each_writes_both_ways(villages, routes, ledger)
  }

  // It takes two to write, so emptying the sea wins nothing.
  everyone = villages_of(routes)
  count = max(everyone.size, 2)
  match self {
    :a_pal_each => Progress { done: count_with_a_pal(everyone, ledger), needed: count }
    :all_pals => Progress { done: count_pairs(everyone, ledger), needed: count * (count - 1) / 2 }
    :chain_letter => Progress { done: longest_chain(everyone, routes, ledger), needed: count }
    :both_ways => Progress { done: count_in_touch(everyone, routes, ledger), needed: count }
  }
}

spec fn each_has_a_pal(villages: [People], ledger: Ledger) -> Bool {
  villages.size >= 2 and every us in villages {
    any them in villages { ledger.are_pen_pals(us, them) }
  }
}

spec fn all_three_are_pals(villages: [People], ledger: Ledger) -> Bool {
  villages.size == 3 and every i in 0..3 {
    every j in 0..i { ledger.are_pen_pals(villages[i], villages[j]) }
  }
}

// This doesn't call `are_in_touch`, so that a slip there can't change the claim too.
spec fn each_writes_both_ways(villages: [People], routes: [Route], ledger: Ledger) -> Bool {
  villages.size >= 2 and every us in villages {
    any them in villages {
      ledger.are_pen_pals(us, them)
        and routes.has(Route { from: us, fate: :delivered(them) })
        and routes.has(Route { from: them, fate: :delivered(us) })
    }
  }
}

fn count_pals(us: People, everyone: [People], ledger: Ledger) -> Int {
  everyone.count(them => ledger.are_pen_pals(us, them))
}

fn count_with_a_pal(everyone: [People], ledger: Ledger) -> Int {
  everyone.count(us => count_pals(us, everyone, ledger) > 0)
}

fn count_pairs(everyone: [People], ledger: Ledger) -> Int {
  claim if everyone.size == 3 and result >= 3 { all_three_are_pals(everyone, ledger) }

  // Three villages make three pairs only if each has two pals.
  prove if everyone.size == 3 {
    every us in everyone {
      count_pals(us, everyone, ledger)
        == Int(ledger.are_pen_pals(us, everyone[0]))
          + Int(ledger.are_pen_pals(us, everyone[1]))
          + Int(ledger.are_pen_pals(us, everyone[2]))
    }
  }

  everyone.sum(us => count_pals(us, everyone, ledger)) / 2
}

fn count_in_touch(everyone: [People], routes: [Route], ledger: Ledger) -> Int {
  everyone.count(us => everyone.any(them => are_in_touch(routes, ledger, us, them)))
}

fn are_in_touch(routes: [Route], ledger: Ledger, us: People, them: People) -> Bool {
  ledger.are_pen_pals(us, them)
    and routes.has(Route { from: us, fate: :delivered(them) })
    and routes.has(Route { from: them, fate: :delivered(us) })
}

fn longest_chain(everyone: [People], routes: [Route], ledger: Ledger) -> Int {
  everyone.map(first => chain_length(routes, ledger, first)).max() else 0
}

// A link is a track that leads to a new village, which has had a letter from this one. The link
// back to the first village counts only once the chain has been to them all. These puzzles allow no
// extra beaches, so each village has one route.
fn chain_length(routes: [Route], ledger: Ledger, first: People) -> Int {
  var visited: List<People> = [first], last = first
  while next_in_chain(routes, ledger, last) is some(next) {
    if next == first and visited.size == routes.size { return visited.size }
    if visited.has(next) { break }
    visited.push(next)
    last = next
  }

  visited.size - 1
}

fn next_in_chain(routes: [Route], ledger: Ledger, from: People) -> People? {
  // A link needs a track, and a letter that went the same way.
  claim if result is some(next) {
    routes.has(Route { from, fate: :delivered(next) })
      and ledger.entries.has(Entry { from, fate: :delivered(next) })
  }

  :delivered(to) = (try routes.first_where(route => route.from == from)).fate else return none
  if ledger.letters(from, to) > 0 { to } else { none }
}
