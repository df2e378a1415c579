import ./helpers { coralie, iris, limone, send }

test "it takes a letter each way to make pen pals" {
  var ledger = Ledger()
  send(edit ledger, coralie, :delivered(limone))
  send(edit ledger, coralie, :delivered(limone))
  send(edit ledger, limone, :afloat)
  send(edit ledger, limone, :lost)
  send(edit ledger, limone, :delivered(iris))
  send(edit ledger, iris, :delivered(coralie))
  expect not ledger.are_pen_pals(coralie, limone)
  expect ledger.tally == Tally { afloat: 1, delivered: 4, lost: 1 }

  send(edit ledger, limone, :delivered(coralie))
  expect ledger.are_pen_pals(coralie, limone) and ledger.are_pen_pals(limone, coralie)
  expect not ledger.are_pen_pals(coralie, iris)
}

test "each letter from a pen pal teaches one more custom" {
  var ledger = Ledger()
  send(edit ledger, coralie, :delivered(limone))
  for count in 1..=3 {
    send(edit ledger, limone, :delivered(coralie))
    expect Custom.all.filter(custom => ledger.has_borrowed(coralie, limone, custom))
      == Custom.all[..count]
    expect Custom.all.filter(custom => ledger.has_borrowed(limone, coralie, custom)) == [:roofs]
  }
}
