// Runs the post, and makes an occasion of what happens: splashes, opened letters and new friends.
import widgets/toasts
import ./album
import ./letters { Letter }
import ./paint/splashes { Splash }
import ./play
import ./rules/ocean { Ending }
import ./rules/people { People }

const reading_time = 7s

pub var recent_splashes: List<Splash> = []
pub var letter: Letter? = none

pub fn advance(seconds: F64) {
  for edit splash in @recent_splashes { splash.age += seconds }
  @recent_splashes.retain(splash => not splash.is_over())

  old_friends = copy play.friendships
  for ending in play.advance(seconds) { report(ending) }
  for pair in play.friendships {
    if not old_friends.has(pair) { celebrate(pair.0, pair.1) }
  }

  if play.progress.is_complete() and not album.stamps.has(play.level) {
    album.add_stamp(play.level)
    toasts.show("You've earned the stamp for “{play.level.title}”", kind: :success)
  }
}

pub fn clear() {
  show.stop()
  @letter = none
  @recent_splashes = []
}

fn report(ending: Ending) {
  sender = play.ledger.entries[ending.bottle].from
  @recent_splashes.push(Splash { kind: :ring, point: ending.point, culture: sender.culture() })
  if letters.opened(play.ledger, ending.bottle) is some(opened) { show(opened) }
}

// Letters can come faster than anyone reads, so each one that's shown is left up for a while.
action show(opened: Letter) {
  skip if running

  @letter = opened
  await sleep(reading_time)
}

fn celebrate(first: People, second: People) {
  toasts.show(
    "{play.names.shown(first)} and {play.names.shown(second)} are pen pals!",
    kind: :success,
  )
  for village in play.chart.villages {
    if village.people != first and village.people != second { continue }
    friend = if village.people == first { second } else { first }
    @recent_splashes.push(Splash {
      kind: :hearts,
      point: village.home.center(),
      culture: friend.culture(),
    })
  }
}
