import ./helpers { coralie, iris, ledger_of, limone }

fn progress_of(goal: Goal, tracks: [(People, People)], arrived: [(People, People)]) -> (Int, Int) {
  routes = tracks.map(((from, to)) => Route { from, fate: :delivered(to) })
  found = goal.progress(routes, ledger_of(arrived))
  (found.done, found.needed)
}

const ring = [(coralie, limone), (limone, iris), (iris, coralie)]
const pair_and_admirer = [(coralie, limone), (limone, coralie), (iris, coralie)]

test "a chain needs its tracks all at once, and a letter along each" {
  expect progress_of(:chain_letter, ring, ring) == (3, 3)
  expect progress_of(:chain_letter, ring, ring[1..]) == (2, 3)
  expect progress_of(:chain_letter, ring, []) == (0, 3)
  expect progress_of(:chain_letter, pair_and_admirer, pair_and_admirer) == (2, 3)
  expect progress_of(:chain_letter, pair_and_admirer, ring) == (2, 3)
}

test "letters that went against the tracks are no links" {
  expect progress_of(:chain_letter, ring, ring.map(((from, to)) => (to, from))) == (0, 3)
}

test "a loop that leaves a village out has no closing link" {
  ledger = ledger_of([(coralie, limone), (limone, coralie)])
  routes = [
    Route { from: coralie, fate: :delivered(limone) },
    Route { from: limone, fate: :delivered(coralie) },
    Route { from: iris, fate: :lost },
  ]
  expect Goal.chain_letter.progress(routes, ledger) == Progress { done: 1, needed: 3 }
}

// Every way to put some of these villages in a row.
fn rows_of(villages: [People]) -> List<List<People>> {
  var rows: List<List<People>> = [[]]
  for first in villages {
    for rest in rows_of(villages.filter(other => other != first)) { rows.push([first] + rest) }
  }

  rows
}

type Islander = Int where 0 <= it < 4

test "a chain is the longest row of villages with a track and a letter from each to the next" (
  finders: [Islander; 4],
  answers: [(Bool, Bool); 4],
) {
  everyone = List.filled_by(each(2..=4), number => People { number })
  var routes = List<Route>(), arrived = List<(People, People)>()
  for i, from in everyone {
    to = People { number: finders[i] }
    is_reached = to != from and everyone.has(to)
    routes.push(Route { from, fate: if is_reached { :delivered(to) } else { :lost } })
    if is_reached and not answers[i].0 { arrived.push((from, to)) }
    if is_reached and answers[i].1 { arrived.push((to, from)) }
  }

  var longest = 0
  for row in rows_of(everyone).filter(row => row.size > 1) {
    links = List.filled_by(row.size, i => {
      (from, to) = (row[i], row[(i + 1) % row.size])
      routes.has(Route { from, fate: :delivered(to) }) and arrived.has((from, to))
    })

    if links[..row.size - 1].has(false) { continue }
    is_closed = row.size == everyone.size and not links.has(false)
    longest = max(longest, if is_closed { row.size } else { row.size - 1 })
  }

  expect Goal.chain_letter.progress(routes, ledger_of(arrived))
    == Progress { done: longest, needed: everyone.size }
}

test "pen pals are counted by island or by pair" {
  expect progress_of(:a_pal_each, ring, ring) == (0, 3)
  expect progress_of(:a_pal_each, ring, pair_and_admirer) == (2, 3)
  expect progress_of(:all_pals, ring, pair_and_admirer) == (1, 3)
}

test "a village with several beaches is counted once" {
  tracks = ring[..] + [(limone, coralie), (limone, iris)]
  expect progress_of(:a_pal_each, tracks, pair_and_admirer) == (2, 3)
  expect progress_of(:all_pals, tracks, pair_and_admirer) == (1, 3)
}

test "a village writes both ways only while it and one pen pal each have a track to the other" {
  expect progress_of(:both_ways, pair_and_admirer, pair_and_admirer) == (2, 3)
  expect progress_of(:both_ways, pair_and_admirer, ring) == (0, 3)
  everything = ring[..] + ring.map(((from, to)) => (to, from))
  expect progress_of(:both_ways, ring, everything) == (0, 3)
  expect progress_of(:both_ways, everything, pair_and_admirer) == (2, 3)
  expect progress_of(:both_ways, pair_and_admirer[..] + [(coralie, iris)], everything) == (3, 3)
}

test "an empty sea meets no goal" (goal: Goal) {
  expect not goal.progress([], Ledger()).is_complete()
}
