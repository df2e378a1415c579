// The row of stamps that picks a level, and the bar that says what the level asks for.
import icons { Icon }
import widgets/dialog
import ./album
import ./play
import ./rules/level { Level }
import ./rules/people { Culture }
import ./session
import ./shelf
import ./words

action start_over() {
  skip if running

  detail =
    "Your land, names, letters and pen pals on this sea will be washed away. You keep your stamps."
  if await dialog.confirm(
    "Start this sea over?",
    detail: detail,
    accept: "Wash it away",
    is_destructive: true,
  ) {
    session.start_over()
  }
}

task withdraw_question {
  run while shelf.is_waiting

  start_over.stop()
}

pub view Stamps() {
  <nav class="stamps" aria-label="Seas">
    <span class="caption wide-only">"Pick a sea, and earn its stamp"</span>
    for choice in Level.all {
      is_earned = album.stamps.has(choice)
      label = if is_earned { "{choice.title}, stamp earned" } else { "{choice.title}" }
      <button
        class="plain stamp"
        class.earned={is_earned}
        aria-label={label}
        aria-pressed={choice == play.level}
        data-tip={label}
        on.click={session.visit(choice)}
      >
        <span class="face" style.color={color_of(choice)}>
          <Picture of={choice}/>
          <small>
            if choice is :open_sea { "Free" } else { "{Int(choice)}¢" }
          </small>
        </span>
      </button>
    }
  </nav>
}

// There's one more stamp than there are cultures.
fn color_of(level: Level) -> Literal { Culture.all.get(Int(level))?.color else "#17a398" }

view Picture(of: Level) {
  live icon = match of {
    :open_sea => icons.tree_palm
    :anybody_there => icons.telescope
    :no_reply => icons.mailbox
    :edge_of_the_world => icons.compass
    :chain_letter => icons.link
    :threes_company => icons.heart
    :two_eyes => icons.infinity
    :grand_tour => icons.crown
    :return_of_post => icons.reply
  }

  <Icon name={@icon}/>
}

pub view Briefing() {
  live is_earned = album.stamps.has(play.level)
  live next = Level.all.get(Int(play.level) + 1)

  <div class="briefing" class.renamed={not play.names.given.is_empty()}>
    <div class="brief">
      <h2>{play.level.title}</h2>
      <span class="badge progress" class.success={play.progress.is_complete()}>
        "{play.progress.done} of {play.progress.needed} {play.level.goal.unit}"
      </span>
      <p>{words.brief(play.level, play.names)}</p>
    </div>
    if @is_earned and @next is some(next) {
      <button class="primary small" on.click={session.visit(next)}>
        "Next sea" <Icon name={icons.arrow_right}/>
      </button>
    }
    <button class="ghost small" on.click={start_over()}>"Start over"</button>
  </div>
}
