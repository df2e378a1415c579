// The post in motion: villages launch bottles, which drift until they wash up or go over the edge.
import ./grid { Point, Tile }
import ./ledger { Entry, Fate, Ledger, carries_on }
import ./people { People }
import ./track { Track, stays_off }
import ./waters { Forecast, Waters, begins_at, ends_at_its_fate }

const first_post = 1.0
const seconds_between_posts = 5.0

// A beach whose track reaches nobody waits while its village has this many afloat for each beach.
const most_idle_bottles = 2

pub data Bottle { track: Track, set_off_at: F64 }

// A bottle whose journey has just ended, and where.
pub data Ending { bottle: Int, point: Point }

// What a save says of a bottle, and if it's afloat, where and when its track began.
pub data Sighting { entry: Entry, start: Point = Point {}, set_off_at: F64 = 0.0 }

pub type Ocean {
  pub readonly waters: Waters,
  pub readonly ledger: Ledger = Ledger(),
  pub readonly bottles: Map<Int, Bottle> = Map(),
  pub readonly seconds: F64 = 0.0,
  pub readonly next_post: F64 = first_post,
}
  // The bottles in the water are exactly those that the ledger lists as afloat.
  claim every number: Int { @bottles.has(number) == @ledger.is_afloat(number) }
  // However the land has changed since a bottle set off, its way lies through water.
  claim every _, bottle in @bottles { stays_off(bottle.track, @waters.chart.land) }
  claim every _, bottle in @bottles { ends_at_its_fate(bottle.track, @waters.chart) }
  claim every method { carries_on((old self).ledger.entries, @ledger.entries) }
  claim every method { keeps_to_tracks(old self, self) }

// Until the land or its villages change, each bottle stays on the track that it set off on.
spec fn keeps_to_tracks(before: Ocean, after: Ocean) -> Bool {
  if after.waters.chart.has_shores_of(before.waters.chart) {
    every number, bottle in after.bottles {
      if before.bottles.get(number) is some(was) { identical(bottle, was) }
    }
  }
}

pub fn Ocean.new(take waters: Waters) -> Ocean { Ocean { waters } }

pub fn Bottle.point_at(self, seconds: F64) -> Point {
  claim any waypoint in @track.waypoints { waypoint.cell.tile().holds(result, 1e-6) }

  (age, whole) = (seconds - @set_off_at, @track.end().seconds)
  @track.point_at(if @track.fate is :afloat and whole > 0.0 { age.floor_mod(whole) } else { age })
}

// At any moment, a bottle is drawn on a tile of water, to within a millionth of a tile.
pub proof fn bottles_are_drawn_on_water(ocean: Ocean, number: Int, seconds: F64) {
  claim if ocean.bottles.get(number) is some(bottle) {
    any tile: Tile {
      not ocean.waters.chart.land.has(tile) and tile.holds(bottle.point_at(seconds), 1e-6)
    }
  }
}

// Whether a bottle's track begins at this very moment, and at this point unless it's on land.
spec fn sets_off(ocean: Ocean, number: Int, point: Point) -> Bool {
  ocean.bottles.get(number) is some(bottle)
    and identical(bottle.set_off_at, ocean.seconds)
    and begins_at(bottle.track, point, ocean.waters.chart.land)
}

// Each bottle goes on from where it is, by the new current.
pub fn Ocean.reshape(edit self, take waters: Waters) {
  claim identical(@ledger, old @ledger) and identical(@seconds, old @seconds)
  claim if not @waters.chart.has_shores_of(old @waters.chart) {
    every number, was in old @bottles { sets_off(self, number, was.point_at(@seconds)) }
  }

  // A track that's begun again from halfway could end elsewhere, so a new beach mustn't cause that.
  if waters.chart.has_shores_of(@waters.chart) {
    @waters = waters
    return
  }

  var rerouted = Map<Int, Bottle>()
  for number, bottle in @bottles {
    invariant every other: Int {
      rerouted.has(other) == (@bottles.has(other) and not _rest.has(other))
    }

    way = waters.track(@ledger.entries[number].from, bottle.point_at(@seconds))
    rerouted[number] = Bottle { track: way, set_off_at: @seconds }
  }

  @bottles = rerouted
  @waters = waters
}

// Returns the new bottle's place in the ledger.
pub fn Ocean.launch(edit self, sender: People, point: Point) -> Int {
  claim @ledger.entries == old @ledger.entries + [Entry { from: sender, fate: :afloat }]
  claim sets_off(self, result, point)

  way = @waters.track(sender, point)
  number = @ledger.launch(sender)
  @bottles[number] = Bottle { track: way, set_off_at: @seconds }
  number
}

// The ocean as a save had it at the time `seconds`.
pub fn Ocean.restored(take waters: Waters, sightings: [Sighting], seconds: F64) -> Ocean {
  claim result.ledger.entries == sightings.map(seen => seen.entry)
  claim identical(result.waters, old waters)

  var ledger = Ledger(), bottles = Map<Int, Bottle>()
  for seen in sightings {
    number = ledger.launch(seen.entry.from)
    ledger.record(number, seen.entry.fate)
    if seen.entry.fate is :afloat {
      way = waters.track(seen.entry.from, seen.start)
      bottles[number] = Bottle { track: way, set_off_at: seen.set_off_at }
    }
  }

  // The rounds up to that time have been posted, and are in the ledger.
  rounds = ((seconds - first_post) / seconds_between_posts).floor() + 1.0
  Ocean { waters, ledger, bottles, seconds, next_post: first_post + rounds * seconds_between_posts }
}

pub fn Ocean.advance(edit self, seconds: F64) -> List<Ending> {
  claim has_drifted(old self, self, seconds)

  @seconds += seconds
  endings = @end_journeys()
  if @seconds >= @next_post {
    @next_post += seconds_between_posts
    @post_letters()
  }

  endings
}

// Each bottle that has gone the whole way has met its track's fate, and no other entry has changed.
// New entries are just leaving their beaches, so no letter arrives without making the journey.
pub spec fn has_drifted(before: Ocean, after: Ocean, seconds: F64) -> Bool {
  (listed, entries) = (before.ledger.entries, after.ledger.entries)
  identical(after.seconds, before.seconds + seconds)
    and identical(after.waters, before.waters)
    and (every i, was in listed {
      entries.get(i) == entry_by(after.seconds, was, before.bottles.get(i))
    })
    and (every i in listed.size..entries.size { is_just_posted(after, i) })
}

spec fn is_just_posted(ocean: Ocean, number: Int) -> Bool {
  any village in ocean.waters.chart.villages {
    ocean.ledger.entries.get(number) == Entry { from: village.people, fate: :afloat }
      and any beach in village.beaches() {
        sets_off(ocean, number, ocean.waters.chart.launch_point(village, beach))
      }
  }
}

// What an entry should say by a certain time, given its bottle if that's in the water.
spec fn entry_by(seconds: F64, was: Entry, floating: Bottle?) -> Entry {
  bottle = floating else return was
  is_due = seconds - bottle.set_off_at >= bottle.track.end().seconds
  if is_due { Entry { ..was, fate: bottle.track.fate } } else { was }
}

fn Ocean.end_journeys(edit self) -> List<Ending> {
  claim identical(@seconds, old @seconds) and identical(@waters, old @waters)
  claim @ledger.entries.size == (old @ledger.entries).size
  claim every i, was in old @ledger.entries {
    @ledger.entries[i] == entry_by(@seconds, was, (old @bottles).get(i))
  }

  numbers = @bottles.keys()
  var endings = List<Ending>()
  for done, number in numbers {
    invariant identical(@seconds, old @seconds) and identical(@waters, old @waters)
    invariant @ledger.entries.size == (old @ledger.entries).size
    invariant every i, bottle in @bottles { identical((old @bottles).get(i), some(bottle)) }
    invariant every i, was in old @ledger.entries {
      @ledger.entries[i]
        == if numbers[..done].has(i) { entry_by(@seconds, was, (old @bottles).get(i)) } else { was }
    }

    if @end_if_due(number) is some(ending) { endings.push(ending) }
  }

  endings
}

fn Ocean.end_if_due(edit self, number: Int) -> Ending? {
  // A letter isn't counted as delivered, or as lost, until its bottle has gone the whole way.
  claim if result is none {
    identical(@ledger, old @ledger)
  } else {
    (old @bottles).get(number) is some(was)
      and was.has_ended(@seconds)
      and @ledger.entries.get(number)?.fate == was.track.fate
  }

  if not (try @bottles.get(number)).has_ended(@seconds) { return none }
  bottle = try @bottles.swap_remove(number)
  @ledger.record(number, bottle.track.fate)
  Ending { bottle: number, point: bottle.track.end().point }
}

fn Bottle.has_ended(self, seconds: F64) -> Bool {
  @track.fate is not :afloat and seconds - @set_off_at >= @track.end().seconds
}

fn Ocean.post_letters(edit self) {
  claim identical(@seconds, old @seconds) and identical(@waters, old @waters)
  claim every i, was in old @ledger.entries { @ledger.entries.get(i) == was }
  claim every i in (old @ledger.entries).size..@ledger.entries.size { is_just_posted(self, i) }

  for forecast in @waters.forecasts() {
    invariant every i in (old @ledger.entries).size..@ledger.entries.size {
      is_just_posted(self, i)
    }

    if not @is_worth_writing(forecast) { continue }
    point = @waters.chart.launch_point(forecast.village, forecast.beach)
    _ = @launch(forecast.village.people, point)

    // Without this step, the last claim takes a long search.
    prove is_just_posted(self, @ledger.entries.size - 1)
  }
}

fn Ocean.is_worth_writing(self, forecast: Forecast) -> Bool {
  afloat = @bottles.count((number, _) => @ledger.entries[number].from == forecast.village.people)
  forecast.track.fate is :delivered(_)
    or afloat < most_idle_bottles * forecast.village.beaches().size
}
