import ./helpers { realm_with_courses, unwrapped }

test "a perfect reign scores 70 and one for each course, and only the spire makes a Builder" {
  courses = each(0..=30)
  text = unwrapped(write(Realm { ..realm_with_courses(courses), leaks: 0 }, :old_age))
  expect text.contains(if courses == 30 { "Osric the Builder." } else { "Osric the Sterling." })
  expect text.contains("and {courses} of 30 for the cathedral: {70 + courses} in all.")
  expect text.contains("leave 24.0.")
}

test "the spire makes a Builder of any king who survives, and of none who falls" {
  var realm = Realm { ..realm_with_courses(30), leaks: 20 }
  realm.coinage.proclaim(0, 4)
  for estate in Estate.all { realm.provoke(estate, :dear_prices, 60) }
  ending = each(Ending.old_age, Ending.roof_fell, Ending.uprising(:farmers))
  expect write(realm, ending).contains("Builder") == (ending == :old_age)
}

test "crying up the coin is judged as debasing it" {
  var realm = Realm { ..Realm.new(1), leaks: 20 }
  realm.coinage.proclaim(0, 4)
  for estate in Estate.all { realm.provoke(estate, :dear_prices, 60) }
  text = write(realm, :old_age)
  expect text.contains("the Bad Penny") and text.contains("29 in all")
  expect text.contains("leave 12.0.")
}

test "only the treasury and the purses count as money in use" {
  var realm = Realm { ..Realm.new(1), leaks: 0 }
  id = realm.open_issue(1)
  realm.coinage.strike(id, 5800)  // As many as there are old pennies at home.
  estate = each(Estate.all)
  (place, score) = each(
    (coinage.Place.purse(estate), "20 of 40"),
    (coinage.Place.hoard(estate), "40 of 40"),
    (coinage.Place.abroad, "40 of 40"),
  )

  expect unwrapped(write(realm, :old_age)).contains("20 of 40")
  realm.coinage.move(id, 5800, :treasury, place, :trade)
  expect unwrapped(write(realm, :old_age)).contains(score)
}

test "crying the coin down earns no more than an honest penny does" {
  var realm = Realm { ..Realm.new(1), leaks: 0 }
  realm.coinage.proclaim(0, 1)
  text = write(realm, :old_age)
  expect text.contains("70 in all") and text.contains("leave 24.0.")
}

test "a realm with no money in use scores nothing for its coin" {
  var realm = Realm { ..Realm.new(1), leaks: 0 }
  realm.coinage.melt(0, 900)
  for estate in Estate.all {
    held = realm.coinage.issues[0].at(:purse(estate))
    realm.coinage.move(0, held, :purse(estate), :hoard(estate), :saving)
  }

  text = unwrapped(write(realm, :old_age))
  expect text.contains("30 in all") and text.contains("leave 0.0.")
}

test "the Sterling needs 21 grains, under 10 leaks and under 30 anger" {
  (grains, leaks, anger, name) = each(
    (21, 9, 29, "the Sterling"),
    (20, 9, 29, "the Artful"),
    (21, 10, 29, "the Honest and Damp"),
    (21, 9, 30, "the Stern"),
  )

  var money = coinage.Coinage.new()
  money.import_bars(grains)
  id = money.cut_dies(0, grains)
  money.strike(id, 1)
  var realm = Realm { ..Realm.new(1), coinage: money, leaks }
  for edit folk in realm.people { folk.anger = anger }
  expect unwrapped(write(realm, :old_age)).contains("Osric {name}.")
}

type Pile { grains: coinage.Grains, face: coinage.Face, coins: u8 }

// A realm whose only coins are these, each pile an issue of its own in the treasury.
fn realm_holding(piles: [Pile]) -> Realm {
  var money = coinage.Coinage.new()
  for year, pile in piles {
    money.import_bars(Int(pile.coins) * pile.grains)
    id = money.cut_dies(year, pile.grains)
    money.strike(id, pile.coins)
    money.proclaim(id, pile.face)
  }

  Realm { ..Realm.new(1), coinage: money }
}

// The figure that an epitaph ends with.
fn grains_left(realm: Realm, ending: Ending) -> F64 {
  figure = write(realm, ending).cut_text("and leave ").1 else panic("no figure")
  figure.trim_suffix(".").to_float() else panic("not a number")
}

test "no coins are judged better than honest pennies of the same value" (
  others: [Pile; 2],
  grains: coinage.Grains,
  ending: Ending,
) {
  for face in 1..=4 {
    proclaimed = realm_holding([others[0], others[1], Pile { grains, face, coins: 100 }])
    pennies = Pile { grains: 24, face: penny, coins: u8(50 * face) }
    honest = realm_holding([others[0], others[1], pennies])
    expect grains_left(proclaimed, ending) <= grains_left(honest, ending)

    // With 24 grains or more for each 1d, the points and the name are just those of honest pennies.
    if grains >= 12 * face { expect write(proclaimed, ending) == write(honest, ending) }
  }
}
