// Each village, where its letters are going, and who it has been writing to.
import icons { Icon }
import ./play
import ./rules/people { People }
import ./rules/town { Contact }
import ./words

pub view IslandList() {
  if play.towns.is_empty() {
    <p class="empty">"Nobody lives here. Raise an island of four tiles, and settlers will come."</p>
  }
  <ul>
    for town in play.towns key town.village.people.number {
      <li class="island">
        <h2><Name people={town.village.people}/></h2>
        for i, forecast in play.forecasts key i {
          if forecast.village.people != town.village.people { continue }
          <p class="forecast" class.numbered={forecast.number() is not none}>
            {words.whereabouts(forecast, play.names)}
          </p>
        }
        for contact in town.contacts key contact.people.number { <ContactLine contact={contact}/> }
      </li>
    }
  </ul>
}

view ContactLine(contact: Contact) {
  <p class="contact" class.pen-pal={contact.is_pen_pal}>
    if contact.is_pen_pal {
      <span class="mark" style.color={contact.people.culture().color}>
        <Icon name={icons.heart}/>
      </span>
      <b>"Pen pal: {play.names.of(contact.people)} "</b>
    } else {
      <span class="mark"><Icon name={icons.mail}/></span>
      <span>"{play.names.of(contact.people)} "</span>
    }
    <small>"{contact.sent} to, {contact.received} from "</small>
    if contact.is_pen_pal {
      <small class="borrowed">"Borrowed {words.borrowings(contact)}"</small>
    }
  </p>
}

pub view Name(people: People) {
  <span class="dot" style.background-color={people.culture().color}></span>
  {play.names.of(people)}
}
