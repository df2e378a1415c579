// The peoples who settle the islands, and what each of them builds, grows and flies.

pub table Culture | color: Literal | roof_name: Str | tree_name: Str | flag_name: Str {
  coral           | "#e8503f"      | "red"          | "palms"        | "sun"
  amber           | "#f5b81f"      | "yellow"       | "lemon trees"  | "striped"
  violet          | "#8b55d6"      | "violet"       | "jacarandas"   | "diamond"
  rose            | "#f77fb6"      | "pink"         | "cherry trees" | "swallowtail"
  cobalt          | "#2a4fd0"      | "blue"         | "pines"        | "cross"
  ember           | "#f57d20"      | "orange"       | "maples"       | "pennant"
  lime            | "#b5d92c"      | "lime"         | "cacti"        | "checkered"
  slate           | "#39404f"      | "slate"        | "cypresses"    | "moon"
}

// There's a row of names for each time that the cultures come round.
const names: List<Text> = [
  "Coralie", "Limone", "Iris Cay", "Rosehip", "Bluefjord", "Emberly", "Verdita", "Inkwell",
  "Poppy Key", "Saffron", "Damson", "Peony", "Delft", "Marigold", "Pistachio", "Flint",
  "Madder", "Honeyholm", "Heather", "Thrift", "Woad", "Kumquat", "Samphire", "Cinder",
]

// The people of one village. A number is never given out twice, so old letters keep their senders.
pub data People { number: Size }

pub fn People.culture(self) -> Culture { Culture.all[@number % Culture.all.size] }

pub fn People.original_name(self) -> Text {
  (name, generation) = (names[@number % names.size], @number / names.size + 1)
  if generation == 1 { name } else { "{name} {generation}" }
}

expect People { number: 9 }.original_name() == "Saffron"
  and People { number: 9 }.culture() == :amber

expect People { number: 24 }.original_name() == "Coralie 2"
