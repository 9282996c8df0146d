import server/scenarios
import ./helpers { is_readable, realm_with_courses, unwrapped }
import ./main { answers, bad_issue, figures_shown, play, spire_years, usual_orders, usual_year }

test "a perfect reign scores 70 and one for each course, and only the spire makes a Builder" {
  courses = each(0..=30)
  text = unwrapped(write(Realm { ..realm_with_courses(courses), leaks: 0 }, :old_age))
  expect text.contains(if courses == 30 { "Osric the Builder." } else { "Osric the Sterling." })
  expect text.contains("and {courses} of 30 for the cathedral: {70 + courses} in all.")
  expect text.contains("leave 24.0.")
}

test "the spire makes a Builder of any king who survives, and of none who falls" {
  var realm = Realm { ..realm_with_courses(30), leaks: 20 }
  realm.coinage.proclaim(0, 4)
  for estate in Estate.all { realm.provoke(estate, :dear_prices, 60) }
  ending = each(Ending.old_age, Ending.roof_fell, Ending.uprising(:farmers))
  expect write(realm, ending).contains("Builder") == (ending == :old_age)
}

test "crying up the coin is judged as debasing it" {
  var realm = Realm { ..Realm.new(1), leaks: 20 }
  realm.coinage.proclaim(0, 4)
  for estate in Estate.all { realm.provoke(estate, :dear_prices, 60) }
  text = write(realm, :old_age)
  expect text.contains("the Bad Penny") and text.contains("29 in all")
  expect text.contains("leave 12.0.")
}

test "only the treasury and the purses count as money in use" {
  var realm = Realm { ..Realm.new(1), leaks: 0 }
  id = realm.open_issue(1)
  realm.coinage.strike(id, 5800)  // As many as there are old pennies at home.
  estate = each(Estate.all)
  (place, score) = each(
    (coinage.Place.purse(estate), "20 of 40"),
    (coinage.Place.hoard(estate), "40 of 40"),
    (coinage.Place.abroad, "40 of 40"),
  )

  expect unwrapped(write(realm, :old_age)).contains("20 of 40")
  realm.coinage.move(id, 5800, :treasury, place, :trade)
  expect unwrapped(write(realm, :old_age)).contains(score)
}

test "crying the coin down earns no more than an honest penny does" {
  var realm = Realm { ..Realm.new(1), leaks: 0 }
  realm.coinage.proclaim(0, 1)
  text = write(realm, :old_age)
  expect text.contains("70 in all") and text.contains("leave 24.0.")
}

test "a realm with no money in use scores nothing for its coin" {
  var realm = Realm { ..Realm.new(1), leaks: 0 }
  realm.coinage.melt(0, 900)
  for estate in Estate.all {
    held = realm.coinage.issues[0].at(:purse(estate))
    realm.coinage.move(0, held, :purse(estate), :hoard(estate), :saving)
  }

  text = unwrapped(write(realm, :old_age))
  expect text.contains("30 in all") and text.contains("leave 0.0.")
}

test "the Sterling needs 21 grains, under 10 leaks and under 30 anger" {
  (grains, leaks, anger, name) = each(
    (21, 9, 29, "the Sterling"),
    (20, 9, 29, "the Artful"),
    (21, 10, 29, "the Honest and Damp"),
    (21, 9, 30, "the Stern"),
  )

  var money = coinage.Coinage.new()
  money.import_bars(grains)
  id = money.cut_dies(0, grains)
  money.strike(id, 1)
  var realm = Realm { ..Realm.new(1), coinage: money, leaks }
  for edit folk in realm.people { folk.anger = anger }
  expect unwrapped(write(realm, :old_age)).contains("Osric {name}.")
}

type Pile { grains: coinage.Grains, face: coinage.Face, coins: u8 }

// A realm whose only coins are these, each pile an issue of its own in the treasury.
fn realm_holding(piles: [Pile]) -> Realm {
  var money = coinage.Coinage.new()
  for year, pile in piles {
    money.import_bars(Int(pile.coins) * pile.grains)
    id = money.cut_dies(year, pile.grains)
    money.strike(id, pile.coins)
    money.proclaim(id, pile.face)
  }

  Realm { ..Realm.new(1), coinage: money }
}

// The figure that an epitaph ends with.
fn grains_left(realm: Realm, ending: Ending) -> F64 {
  figure = write(realm, ending).cut_text("and leave ").1 else panic("no figure")
  figure.trim_suffix(".").to_float() else panic("not a number")
}

test "no coins are judged better than honest pennies of the same value" (
  others: [Pile; 2],
  grains: coinage.Grains,
  ending: Ending,
) {
  for face in 1..=4 {
    proclaimed = realm_holding([others[0], others[1], Pile { grains, face, coins: 100 }])
    pennies = Pile { grains: 24, face: penny, coins: u8(50 * face) }
    honest = realm_holding([others[0], others[1], pennies])
    expect grains_left(proclaimed, ending) <= grains_left(honest, ending)

    // With 24 grains or more for each 1d, the points and the name are just those of honest pennies.
    if grains >= 12 * face { expect write(proclaimed, ending) == write(honest, ending) }
  }
}

test "fourteen honest years with no cathedral score 67" with scenarios {
  years = usual_year(24).repeat(14)
  expect unwrapped(play(bad_issue + "next\n" + years)).contains(
    "Osric the Sterling. They give you 40 of 40 for the coin, 13 of 15 for the roof, "
      + "14 of 15 for the peace and 0 of 30 for the cathedral: 67 in all."
  )
}

test "a thinner penny finishes the spire, and scores 86" with scenarios {
  output = play(spire_years(15))
  last_year = output.cut_text("Year 15 of 15").1 else panic("the king fell")
  expect figures_shown(last_year, "Cathedral:") == [28]
    and last_year.contains("The masons lay 2 courses")
  expect last_year.contains("making 30. The spire is finished")
  expect unwrapped(last_year).contains(
    "Osric the Builder. They give you 30 of 40 for the coin, 13 of 15 for the roof, "
      + "13 of 15 for the peace and 30 of 30 for the cathedral: 86 in all."
  )
  expect is_readable(output)
}

// Every year but the last, in pennies of 16 grains.
const debasing_years = usual_year(16).repeat(14)

test "crying down honest pennies doesn't buy a debaser a good name" with scenarios {
  text = unwrapped(answers("melt all\nmint 24\nproclaim y15 0.5\nnext\n", after: debasing_years))
  expect text.contains("Osric the Artful. They give you 30 of 40 for the coin")
  expect text.contains("53 in all.") and text.ends_with("and leave 18.0.")
}

test "a last honest issue helps a debaser, and so does crying down a bad one" with scenarios {
  (orders, left, coin, score) = each(
    ("melt all\nmint 24\nnext\n", "18.8", 31, 54),
    (usual_orders(16) + "proclaim y14 0.5\nnext\n", "17.4", 29, 53),
    (usual_year(16), "16.1", 26, 52),
  )

  text = unwrapped(answers(orders, after: debasing_years))
  expect text.contains("{coin} of 40 for the coin") and text.contains("{score} in all.")
  expect text.ends_with("and leave {left}.")
}

test "halfpennies of 12 grains count as honest money" with scenarios {
  text = unwrapped(answers("melt all\nmint 12\nproclaim y15 0.5\nnext\n", after: debasing_years))
  expect text.contains("31 of 40 for the coin") and text.contains("54 in all.")
  expect text.ends_with("and leave 18.8.")
}

test "a debaser whose last recall angers the people is Coppernose" with scenarios {
  expect unwrapped(answers("melt all\nmint 12\nrecall y14\nnext\n", after: debasing_years))
    .contains(
      "Osric Coppernose. They give you 23 of 40 for the coin, 12 of 15 for the roof, "
        + "9 of 15 for the peace and 0 of 30 for the cathedral: 44 in all."
    )
}

test "a debaser who neglects only the roof is the Forgiven" with scenarios {
  years = usual_year(16).repeat(12)
  expect unwrapped(answers(years + "melt all\nmint 16\npay\nnext\n".repeat(3))).contains(
    "Osric the Forgiven. They give you 27 of 40 for the coin, 9 of 15 for the roof, "
      + "13 of 15 for the peace and 0 of 30 for the cathedral: 49 in all."
  )
}
