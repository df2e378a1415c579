// Each village, where its letters are going, and who it has been writing to.
import icons { Icon }
import ./name_form { NameForm }
import ./play
import ./rules/people { People }
import ./rules/town { Contact, Town }
import ./words

pub view IslandList() {
  if play.towns.is_empty() {
    <p class="empty">"Nobody lives here. Raise an island of four tiles, and settlers will come."</p>
  }

  // Seas use the same numbers for their peoples, so a name that's half typed mustn't outlast its
  // game.
  <ul key={play.games_begun}>
    for town in play.towns key town.village.people.number { <Island town={town}/> }
  </ul>
}

view Island(town: Town) {
  var is_renaming = false
  live people = town.village.people

  fn stop_renaming() {
    @is_renaming = false
    Window.focus("rename-{@people.number}")
  }

  <li class="island">
    <header>
      <h2><Name people={@people}/></h2>
      <button
        id="rename-{@people.number}"
        class="ghost small"
        aria-label="Rename {play.names.of(@people)}"
        aria-expanded={@is_renaming}
        on.click={@is_renaming = not @is_renaming}
      >
        "Rename"
      </button>
    </header>
    if @is_renaming { <NameForm people={@people} on.close={stop_renaming()}/> }
    for i, forecast in play.forecasts key i {
      if forecast.village.people != @people { continue }
      <p class="forecast">{words.whereabouts(forecast, play.names)}</p>
    }
    for contact in town.contacts key contact.people.number { <ContactLine contact={contact}/> }
  </li>
}

view ContactLine(contact: Contact) {
  <p class="contact" class.pen-pal={contact.is_pen_pal}>
    if contact.is_pen_pal {
      <span class="mark" style.color={contact.people.culture().color}>
        <Icon name={icons.heart}/>
      </span>
      <b>"Pen pal: {play.names.shown(contact.people)} "</b>
    } else {
      <span class="mark"><Icon name={icons.mail}/></span>
      <span>"{play.names.shown(contact.people)} "</span>
    }
    <small>"{contact.sent} to, {contact.received} from "</small>
    if contact.is_pen_pal {
      <small class="borrowed">"Borrowed {words.borrowings(contact)}"</small>
    }
  </p>
}

pub view Name(people: People) {
  <span class="dot" style.background-color={people.culture().color}></span>
  <bdi>{play.names.of(people)}</bdi>
}
