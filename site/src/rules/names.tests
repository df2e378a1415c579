import ./helpers { coralie, limone }

fn named(typed: Str) -> Text {
  var names = Names()
  names.rename(coralie, "Home")
  names.rename(coralie, typed)
  names.of(coralie)
}

test "a name loses the spaces at its ends, and nothing else" {
  expect named("  puffin  42  ") == "puffin  42" and named("\u{3000}島\u{a0}") == "島"
  expect named("<b>I\u{302}le</b> 島 🐢") == "<b>I\u{302}le</b> 島 🐢"
}

test "an empty name gives back the original" { expect named(each("", "   ")) == "Coralie" }

test "a name can have twenty characters, however many bytes each takes" {
  character = each("W", "島", "🐢", "e\u{301}", "🇳🇿", "👨\u{200d}👩\u{200d}👧", "👍🏽")
  expect named(" {character.repeat(20)} ") == character.repeat(20)
  expect named(character.repeat(21)) fails TooLong {}
}

test "two villages can share a name, and one keeps it when the other changes" {
  var names = Names()
  for people in [coralie, limone] { names.rename(people, "Ben") }
  expect names.of(coralie) == "Ben" and names.of(limone) == "Ben"
  names.rename(coralie, "")
  expect names.of(coralie) == "Coralie" and names.of(limone) == "Ben"
}

test "only a name that reads from right to left is set apart from the words around it" {
  (name, is_set_apart) =
    each(("דן!", true), ("🐢 سلمى", true), ("\u{202e}Ben", true), ("Île 島 🐢", false))
  var names = Names()
  names.rename(coralie, name)
  expect names.of(coralie) == name
  expect names.shown(coralie) == if is_set_apart { "\u{2068}{name}\u{2069}" } else { Text(name) }
}
