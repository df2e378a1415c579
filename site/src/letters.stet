// What the islanders write to each other.
import ./rules/ledger { Ledger }
import ./rules/people { People }

pub data Letter { number: Int, from: People, to: People, body: Text }

const to_strangers: List<Text> = [
  "Is anybody there? If so, please write back. If not, please return the bottle.",
  "We have seen your chimney smoke for years, and felt that it was time to say hello.",
  "No reply yet. We check the beach every morning, and again after lunch.",
  "You don't know us, but we think that we have your kite.",
  "We are forty people and one goat. The goat has asked us to write.",
]

const to_friends: List<Text> = [
  "Your last letter was read aloud at supper. Twice.",
  "Someone here has proposed a thing called a boat. We all had a good laugh.",
  "We tried your soup recipe. Was it two onions or twenty? The ink had run.",
  "We are running low on bottles, and are bravely drinking more lemonade.",
  "A whale went by on Tuesday, heading your way. Do give her our regards.",
  "We will wave at sunset. You won't see it, but you'll know.",
  "The coast has moved again. Does yours do that?",
  "Knight to king's bishop three. Take your time.",
  "A crab has been elected mayor, owing to a misunderstanding.",
  "We enclose a little of our best sand. Tell us honestly what you think.",
  "Nothing has happened here, and we wanted you to be the first to know.",
  "The postmaster has had twins, and has named them both after you.",
  "It rained all week, so we stayed in and reread everything you've sent.",
]

// This is none unless the bottle has been delivered.
pub fn opened(ledger: Ledger, bottle: Int) -> Letter? {
  entry = try ledger.entries.get(bottle)
  :delivered(to) = entry.fate else return none
  topics = if ledger.are_pen_pals(entry.from, to) { to_friends } else { to_strangers }
  turn = ledger.letters(entry.from, to) - 1 + entry.from.number * 5
  Letter { number: bottle + 1, from: entry.from, to, body: topics[turn % topics.size] }
}
