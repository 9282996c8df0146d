// A coinage whose treasury holds 100 pennies of 18 grains, with 200 grains of bullion to spare.
fn small_mint() -> Coinage {
  var coinage = Coinage.new()
  coinage.import_bars(2000)
  id = coinage.cut_dies(1, 18)
  coinage.strike(id, 100)
  coinage
}

test "striking uses up bullion, and melting gives it back" {
  var coinage = small_mint()
  expect coinage.bullion == 200 and coinage.silver_at(:treasury) == 1800
  coinage.melt(0, 100)
  expect coinage.bullion == 2000 and coinage.value_at(:treasury) == 0
}

test "a proclamation changes what a coin buys, and not what it melts to" {
  var coinage = small_mint()
  coinage.proclaim(0, 4)
  expect coinage.value_at(:treasury) == 400
  coinage.melt(0, 10)
  expect coinage.bullion == 380
}

test "every place keeps its own coins" (from_treasury_to: Place, other: Place) {
  if from_treasury_to == :treasury { return }
  var coinage = small_mint()
  coinage.move(0, 30, :treasury, from_treasury_to, :trade)
  expected = if other == :treasury { 70 } else if other == from_treasury_to { 30 } else { 0 }
  expect coinage.issues[0].at(other) == expected
}

test "recut dies keep their issue's name and value, and the journal forgets only that issue" {
  var coinage = small_mint()
  id = coinage.cut_dies(2, 10)
  coinage.strike(id, 20)
  coinage.proclaim(id, 3)
  coinage.melt(0, 0)
  coinage.melt(id, 20)
  coinage.recut_dies(id, 5)
  expect coinage.issues[id] == Issue { year: 2, grains: 5, face: 3 }
  expect coinage.bullion == 200 and coinage.journal == small_mint().journal
}
