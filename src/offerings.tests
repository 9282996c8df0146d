import ./helpers { realm_with_courses }
import ./year

test "the choir brings the plate, and the shrine brings pilgrims too" {
  courses = each(0..=30)
  var realm = realm_with_courses(courses)
  collect(edit realm, givers(realm))
  both = [
    Offering { source: :plate, halfpence: 196, coins: 40 + 50 + 8, grains: 98 * 24 },
    Offering { source: :pilgrims, halfpence: 200, coins: 100, grains: 2400 },
  ]

  begun = if courses < 5 { 0 } else if courses < 15 { 1 } else { 2 }
  expect realm.offerings == both[..begun] and realm.people == Realm.new(1).people
}

test "an estate gives by its anger when the king typed next, before it fades or grows" {
  (anger, pence) = each((29, 36), (30, 0))  // The farmers have 1,775d after taxes.
  var realm = realm_with_courses(5)
  realm.provoke(:farmers, :recall, anger)
  realm.provoke(:merchants, :recall, 30)
  _ = year.pass(edit realm)
  expect realm.folk(:farmers).anger < 30 and realm.offerings[0].halfpence == 2 * pence
}

test "soldiers give in the year that their arrears first anger them" {
  var realm = realm_with_courses(5)
  realm.coinage.move(0, 900, :treasury, :purse(:soldiers), :trade)
  for estate in [Estate.farmers, Estate.merchants] { realm.provoke(estate, :recall, 30) }
  _ = year.pass(edit realm)
  expect realm.folk(:soldiers).anger == 45 and realm.offerings[0].halfpence == 18
}

test "a gift is rounded down to a halfpenny and then up to a coin, and hoards have no part in it" {
  (purse, coins) = each((0, 0), (24, 0), (25, 1), (74, 1), (75, 2))
  var realm = realm_with_courses(5)
  realm.coinage.move(0, 2000 - purse, :purse(:farmers), :hoard(:farmers), :saving)
  collect(edit realm, [:farmers])
  expect realm.offerings[0].coins == coins
  expect realm.coinage.issues[0].at(:hoard(:farmers)) == 2000 - purse
}

test "people give what they believe is poorest, and pilgrims what really is" {
  var realm = realm_with_courses(15)
  id = realm.open_issue(12)
  realm.coinage.strike(id, 530)
  realm.coinage.move(id, 500, :treasury, :purse(:farmers), :trade)
  realm.coinage.move(id, 30, :treasury, :abroad, :trade)
  for edit folk in realm.people { folk.beliefs = [150, 200] }
  collect(edit realm, [:farmers])
  expect realm.offerings.map(offering => offering.summary()) == [
    "The plate brought 50d, in coins averaging 24.0 grains.",
    "The pilgrims brought 100d, in coins averaging 20.4 grains.",
  ]
}

test "pilgrims pay at proclaimed values whatever the prices, or bring all that's abroad" {
  (abroad, sentence) = each(
    (1000, "The pilgrims brought 100.5d, in coins averaging 24.0 grains."),
    (41, "The pilgrims brought 61.5d, in coins averaging 24.0 grains."),
    (0, "Nothing came from the pilgrims."),
  )

  var realm = realm_with_courses(15)
  realm.coinage.proclaim(0, 3)
  realm.coinage.move(0, 1000 - abroad, :abroad, :purse(:merchants), :trade)
  for edit folk in realm.people { folk.price = 200 }
  collect(edit realm, [])
  expect realm.offerings[0].summary() == "Nothing came from the plate."
  expect realm.offerings[1].summary() == sentence
}
