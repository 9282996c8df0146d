import server/scenarios
import ./helpers { realm_with_courses }
import ./main { anger_shown, building_years, figures_shown, play }
import ./year

test "the choir brings the plate, and the shrine brings pilgrims too" {
  courses = each(0..=30)
  var realm = realm_with_courses(courses)
  collect(edit realm, givers(realm))
  both = [
    Offering { source: :plate, halfpence: 196, coins: 40 + 50 + 8, grains: 98 * 24 },
    Offering { source: :pilgrims, halfpence: 200, coins: 100, grains: 2400 },
  ]

  begun = if courses < 5 { 0 } else if courses < 15 { 1 } else { 2 }
  expect realm.offerings == both[..begun] and realm.people == Realm.new(1).people
}

test "an estate gives by its anger when the king typed next, before it fades or grows" {
  (anger, pence) = each((29, 36), (30, 0))  // The farmers have 1,775d after taxes.
  var realm = realm_with_courses(5)
  realm.provoke(:farmers, :recall, anger)
  realm.provoke(:merchants, :recall, 30)
  _ = year.pass(edit realm)
  expect realm.folk(:farmers).anger < 30 and realm.offerings[0].halfpence == 2 * pence
}

test "soldiers give in the year that their arrears first anger them" {
  var realm = realm_with_courses(5)
  realm.coinage.move(0, 900, :treasury, :purse(:soldiers), :trade)
  for estate in [Estate.farmers, Estate.merchants] { realm.provoke(estate, :recall, 30) }
  _ = year.pass(edit realm)
  expect realm.folk(:soldiers).anger == 45 and realm.offerings[0].halfpence == 18
}

test "a gift is rounded down to a halfpenny and then up to a coin, and hoards have no part in it" {
  (purse, coins) = each((0, 0), (24, 0), (25, 1), (74, 1), (75, 2))
  var realm = realm_with_courses(5)
  realm.coinage.move(0, 2000 - purse, :purse(:farmers), :hoard(:farmers), :saving)
  collect(edit realm, [:farmers])
  expect realm.offerings[0].coins == coins
  expect realm.coinage.issues[0].at(:hoard(:farmers)) == 2000 - purse
}

test "people give what they believe is poorest, and pilgrims what really is" {
  var realm = realm_with_courses(15)
  id = realm.open_issue(12)
  realm.coinage.strike(id, 530)
  realm.coinage.move(id, 500, :treasury, :purse(:farmers), :trade)
  realm.coinage.move(id, 30, :treasury, :abroad, :trade)
  for edit folk in realm.people { folk.beliefs = [150, 200] }
  collect(edit realm, [:farmers])
  expect realm.offerings.map(offering => offering.summary()) == [
    "The plate brought 50d, in coins averaging 24.0 grains.",
    "The pilgrims brought 100d, in coins averaging 20.4 grains.",
  ]
}

test "pilgrims pay at proclaimed values whatever the prices, or bring all that's abroad" {
  (abroad, sentence) = each(
    (1000, "The pilgrims brought 100.5d, in coins averaging 24.0 grains."),
    (41, "The pilgrims brought 61.5d, in coins averaging 24.0 grains."),
    (0, "Nothing came from the pilgrims."),
  )

  var realm = realm_with_courses(15)
  realm.coinage.proclaim(0, 3)
  realm.coinage.move(0, 1000 - abroad, :abroad, :purse(:merchants), :trade)
  for edit folk in realm.people { folk.price = 200 }
  collect(edit realm, [])
  expect realm.offerings[0].summary() == "Nothing came from the plate."
  expect realm.offerings[1].summary() == sentence
}

// A year's account, each time that it was printed.
fn accounts_shown(output: Str, year: Int) -> List<Text> {
  pieces = output.split_text("The account for year {year},").list()
  pieces[1..].map(piece => "{piece.cut_text("\n\n").0.trim_end()}")
}

test "the plate begins with the choir, and is empty while everyone is angry" with scenarios {
  output = play(building_years(5))
  expect figures_shown(output, "Cathedral:") == [0, 1, 4, 7, 10, 13]
  expect not accounts_shown(output, 2)[0].contains("plate")
  for year in [3, 4] {
    expect accounts_shown(output, year)[0].ends_with("\nNothing came from the plate.")
  }

  expect anger_shown(output, "Merchants")[3..5] == [34, 28]
  expect accounts_shown(output, 5)[0].contains("\nThe plate brought 27d,")
  expect output.cut_text("Year 6 of 15").1?.contains("Treasury: 1,384d") == true
}

test "the shrine brings pilgrims that year, with the king's worst pennies" with scenarios {
  output = play(building_years(6) + "melt all\naccount\n")
  expect output.contains("making 16. The shrine is finished")
  [first, again] = accounts_shown(output, 6) else panic("not printed twice")
  expect first == again and first.contains("The taxes came as 1,313 pennies")
  expect first.ends_with("""
    The plate brought 24d, in coins averaging 20.0 grains.
    The pilgrims brought 100d, in coins averaging 4.0 grains.
    """)

  row = first.lines().first_where(line => line.starts_with("y1 ")) else panic("no line for y1")
  cells = row.words().list()
  expect [2, 6, 7, 10].map(column => cells[column]) == ["13", "267", "113", "54"]
  expect output.cut_text("Year 7 of 15").1?.contains("Treasury: 1,450d") == true
}
