import ./helpers { at, coralie, iris, ledger_of, limone }

test "a town takes its styles from pen pals, and not from those who only write to it" {
  ledger = ledger_of([(coralie, limone), (limone, coralie), (limone, coralie), (iris, coralie)])
  villages =
    [coralie, limone, iris].map(people => Village { people, home: at(1, 1), facing: :east })
  found = towns(villages, ledger)
  expect found.map(town => town.styles(:roofs)) == [[:coral, :amber], [:amber, :coral], [:violet]]
  expect found.map(town => town.styles(:trees)) == [[:coral, :amber], [:amber], [:violet]]
  expect friendships(villages.reversed(), ledger) == [(coralie, limone)]
  expect friendships(villages[1..], ledger).is_empty()
  expect found[2].contacts
    == [Contact { people: coralie, sent: 1, received: 0, is_pen_pal: false, borrowed: [] }]
}
