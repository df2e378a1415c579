import ./chart { Refusal }
import ./goal
import ./grid { Tile }
import ./helpers { at, block, limone, run, use }
import ./tools { Tool }

// This is long enough for any letter to arrive and be answered.
const long_wait = 40.0

fn Game.is_won(self) -> Bool {
  @level.goal.progress(goal.routes_of(@ocean.waters.forecasts()), @ocean.ledger).is_complete()
}

// Each stage is land to raise, and to dig up again before the next.
fn solution(level: Level) -> List<List<Tile>> {
  match level {
    :open_sea | :return_of_post => []
    :anybody_there => [block(18, 7, 2, 2)]
    :no_reply => [[at(5, 9)]]
    :edge_of_the_world => [[at(7, 4)]]
    :chain_letter => [[at(9, 6)]]
    :threes_company => [[at(2, 11)], [at(17, 12), at(17, 13)], [at(6, 3)], [at(10, 5)]]
    :two_eyes => [block(2, 3, 3, 1)]
    :grand_tour => [[at(15, 9), at(15, 10)]]
  }
}

test "no puzzle solves itself, and each can be solved with what it allows" {
  level = Level.all[each(1..Level.all.size)]
  var game = Game(level), raised = List<Tile>()
  run(edit game, long_wait, step: 5.0)
  expect not game.is_won()
  for stage in solution(level) {
    use(edit game, :dig, raised)
    use(edit game, :raise, stage)
    run(edit game, long_wait, step: 5.0)
    raised = stage
  }

  if level is :return_of_post {
    use(edit game, :add_beach, [at(5, 7), at(21, 10)])
    run(edit game, long_wait, step: 5.0)
  }

  expect game.is_won()
}

test "settlers who come after an Undo are new people" {
  var game = Game(:anybody_there)
  use(edit game, :raise, block(18, 7, 2, 2))
  run(edit game, long_wait, step: 5.0)
  expect game.is_won()
  game.reshape(game.level.first_chart())
  use(edit game, :raise, block(18, 7, 2, 2))
  expect not game.is_won()
}

test "moving one village's beach doesn't send another's letter astray" {
  var game = Game(:open_sea)
  use(edit game, :raise, [at(2, 7)])
  expect game.ocean.waters.forecasts()[0].track.fate == :delivered(limone)
  run(edit game, 13)

  // Coralie's first letter is well on its way when Iris Cay's beach moves.
  use(edit game, :turn_beach, [at(11, 10)])
  run(edit game, long_wait, step: 5.0)
  expect game.ocean.ledger.entries[0].fate == :delivered(limone)
}

test "a coast that's built out to a passing bottle catches it" {
  var game = Game(:threes_company)
  run(edit game, 11.5, step: 0.25)

  // This tile joins Heather, and is a ninth of a tile from Madder's first bottle.
  use(edit game, :raise, [at(18, 12)])
  run(edit game, long_wait, step: 5.0)
  heather = game.ocean.waters.chart.villages[2].people
  expect game.ocean.ledger.entries[0].fate == :delivered(heather)
}

test "a letter creeps on through slack water" {
  var game = Game(:grand_tour)
  use(edit game, :raise, [at(15, 11)])
  _ = game.advance(1.0)
  entries = game.ocean.ledger.entries
  letter = entries.find_where(entry => entry.from.original_name() == "Samphire")
    else panic("it has written")
  _ = game.advance(13.8)
  expect game.ocean.ledger.is_afloat(letter)
  _ = game.advance(0.4)
  expect game.ocean.ledger.entries[letter].fate is :delivered(to) and to.original_name() == "Thrift"
}

// These are in and around Limone and Iris Cay, where edits are likeliest to collide.
type NearColumn = Int where 3 <= it <= 12
type NearRow = Int where 5 <= it <= 10

test "however the land is edited, villages keep to their own islands and bottles to the water" (
  strokes: [(Tool, NearColumn, NearRow); 6],
) {
  set_time_limit(5m)
  var game = Game(:open_sea)
  for stroke in strokes {
    use(edit game, stroke.0, block(stroke.1, stroke.2, 2, 2)) catch Refusal(_) { continue }
    _ = game.advance(1.3)
    chart = game.ocean.waters.chart
    for village in chart.villages {
      expect chart.villages.count(other => chart.land.joins(village.home, other.home)) == 1
      expect not chart.land.covers(chart.launch_point(village, :first))
    }

    for _, bottle in game.ocean.bottles {
      expect not chart.land.covers(bottle.point_at(game.ocean.seconds))
    }
  }
}

test "a village that's dug away keeps its name, and settlers on its island have their own" {
  var game = Game(:open_sea)
  rosehip = game.ocean.waters.chart.villages[3].people
  game.rename(rosehip, "Far End")
  use(edit game, :dig, block(18, 11, 4, 3))
  use(edit game, :raise, block(19, 11, 2, 2))
  expect game.ocean.waters.chart.villages.map(village => game.names.of(village.people))
    == ["Coralie", "Limone", "Iris Cay", "Bluefjord"]
  expect game.names.of(rosehip) == "Far End"
}
