// What a level asks for, and how near the player is to it.
import ./ledger { Entry, Fate, Ledger }
import ./people { People }
import ./waters { Forecast }

pub table Goal | unit: Str {
  a_pal_each   | "islands with a pen pal"
  all_pals     | "pairs of pen pals"
  chain_letter | "links in the chain"
  both_ways    | "villages writing both ways"
}

// Where a track leads now. A village has one for each of its beaches.
pub data Route { from: People, fate: Fate }

pub fn routes_of(forecasts: [Forecast]) -> List<Route> {
  forecasts.map(forecast => Route { from: forecast.village.people, fate: forecast.track.fate })
}

fn villages_of(routes: [Route]) -> List<People> {
  claim every people: People {
    result.has(people) == routes.any(route => route.from == people)
  }

  claim every i in 0..result.size {
    every j in 0..i { result[i] != result[j] }
  }

  var everyone = List<People>()
  for route in routes {
    if not everyone.has(route.from) { everyone.push(route.from) }
  }

  everyone
}

pub data Progress { done: Int, needed: Int }

pub fn Progress.is_complete(self) -> Bool { @done >= @needed }

pub fn Goal.progress(self, routes: [Route], ledger: Ledger) -> Progress {
  spec villages = villages_of(routes)

  // No stamp for pen pals is earned while a village has none.
  claim if self is :a_pal_each and result.is_complete() {
    villages.size >= 2 and every us in villages {
      any them in villages { ledger.are_pen_pals(us, them) }
    }
  }

  // Nor is Three's Company won while any two of its villages are strangers.
  claim if self is :all_pals and villages.size == 3 and result.is_complete() {
    every i in 0..3 {
      every j in 0..i { ledger.are_pen_pals(villages[i], villages[j]) }
    }
  }

  // Return of Post is won just when every village has a pen pal, and each has a track to the other.
  claim if self is :both_ways {
    result.is_complete()
      == (villages.size >= 2 and every us in villages {
        any them in villages {
          ledger.are_pen_pals(us, them)
            and routes.has(Route { from: us, fate: :delivered(them) })
            and routes.has(Route { from: them, fate: :delivered(us) })
        }
      })
  }

  everyone = villages_of(routes)
  pal_counts = everyone.map(us => Int(everyone.count(them => ledger.are_pen_pals(us, them))))

  // Three villages have six friendships between them only if each has two.
  prove if everyone.size == 3 {
    every us in everyone {
      everyone.count(them => ledger.are_pen_pals(us, them))
        == Int(ledger.are_pen_pals(us, everyone[0]))
          + Int(ledger.are_pen_pals(us, everyone[1]))
          + Int(ledger.are_pen_pals(us, everyone[2]))
    }
  }

  // It takes two to write, so emptying the sea wins nothing.
  count = max(everyone.size, 2)
  match self {
    :a_pal_each => Progress { done: pal_counts.count(pals => pals > 0), needed: count }
    :all_pals => Progress { done: pal_counts.sum() / 2, needed: count * (count - 1) / 2 }
    :chain_letter => {
      longest = everyone.map(first => chain_length(routes, ledger, first)).max() else 0
      Progress { done: longest, needed: count }
    }
    :both_ways => {
      done = everyone.count(us => everyone.any(them => are_in_touch(routes, ledger, us, them)))
      Progress { done, needed: count }
    }
  }
}

fn are_in_touch(routes: [Route], ledger: Ledger, us: People, them: People) -> Bool {
  ledger.are_pen_pals(us, them)
    and routes.has(Route { from: us, fate: :delivered(them) })
    and routes.has(Route { from: them, fate: :delivered(us) })
}

// A link is a track that leads to a new village, which has had a letter from this one. The link
// back to the first village counts only once the chain has been to them all. These puzzles allow no
// extra beaches, so each village has one route.
fn chain_length(routes: [Route], ledger: Ledger, first: People) -> Int {
  var visited: List<People> = [first], last = first
  while next_in_chain(routes, ledger, last) is some(next) {
    if next == first and visited.size == routes.size { return visited.size }
    if visited.has(next) { break }
    visited.push(next)
    last = next
  }

  visited.size - 1
}

fn next_in_chain(routes: [Route], ledger: Ledger, from: People) -> People? {
  // A link needs a track, and a letter that went the same way.
  claim if result is some(next) {
    routes.has(Route { from, fate: :delivered(next) })
      and ledger.entries.has(Entry { from, fate: :delivered(next) })
  }

  :delivered(to) = (try routes.first_where(route => route.from == from)).fate else return none
  if ledger.letters(from, to) > 0 { to } else { none }
}
