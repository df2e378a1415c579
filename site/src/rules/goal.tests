import ./helpers { coralie, iris, limone }

fn progress_of(goal: Goal, tracks: [(People, People)], arrived: [(People, People)]) -> (Int, Int) {
  var ledger = Ledger()
  for letter in arrived {
    bottle = ledger.launch(letter.0)
    ledger.record(bottle, :delivered(letter.1))
  }

  found = goal.progress(tracks.map(((from, to)) => Route { from, fate: :delivered(to) }), ledger)
  (found.done, found.needed)
}

const ring = [(coralie, limone), (limone, iris), (iris, coralie)]
const pair_and_admirer = [(coralie, limone), (limone, coralie), (iris, coralie)]

test "a chain needs its tracks all at once, and a letter along each" {
  expect progress_of(:chain_letter, ring, ring) == (3, 3)
  expect progress_of(:chain_letter, ring, ring[1..]) == (2, 3)
  expect progress_of(:chain_letter, ring, []) == (0, 3)
  expect progress_of(:chain_letter, pair_and_admirer, pair_and_admirer) == (2, 3)
  expect progress_of(:chain_letter, pair_and_admirer, ring) == (2, 3)
}

test "pen pals are counted by island or by pair" {
  expect progress_of(:a_pal_each, ring, ring) == (0, 3)
  expect progress_of(:a_pal_each, ring, pair_and_admirer) == (2, 3)
  expect progress_of(:all_pals, ring, pair_and_admirer) == (1, 3)
}

test "an empty sea meets no goal" (goal: Goal) {
  expect not goal.progress([], Ledger()).is_complete()
}
