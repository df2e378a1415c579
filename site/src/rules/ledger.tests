import ./helpers { coralie, iris, limone }

fn Ledger.send(edit self, from: People, fate: Fate) {
  bottle = @launch(from)
  @record(bottle, fate)
}

test "it takes a letter each way to make pen pals" {
  var ledger = Ledger()
  ledger.send(coralie, :delivered(limone))
  ledger.send(coralie, :delivered(limone))
  ledger.send(limone, :afloat)
  ledger.send(limone, :lost)
  ledger.send(limone, :delivered(iris))
  ledger.send(iris, :delivered(coralie))
  expect not ledger.are_pen_pals(coralie, limone)
  expect ledger.tally == Tally { afloat: 1, delivered: 4, lost: 1 }

  ledger.send(limone, :delivered(coralie))
  expect ledger.are_pen_pals(coralie, limone) and ledger.are_pen_pals(limone, coralie)
  expect not ledger.are_pen_pals(coralie, iris)
}

test "each letter from a pen pal teaches one more custom" {
  var ledger = Ledger()
  ledger.send(coralie, :delivered(limone))
  for count in 1..=3 {
    ledger.send(limone, :delivered(coralie))
    expect Custom.all.filter(custom => ledger.has_borrowed(coralie, limone, custom))
      == Custom.all[..count]
    expect Custom.all.filter(custom => ledger.has_borrowed(limone, coralie, custom)) == [:roofs]
  }
}
