import ./coinage { Grains }

// The first year, in which the king has put 400 new pennies in the soldiers' purses.
fn realm_with_new_pennies(grains: Grains) -> Realm {
  var realm = Realm.new(1)
  id = realm.open_issue(grains)
  realm.coinage.strike(id, 400)
  realm.coinage.move(id, 400, :treasury, :purse(:soldiers), :trade)
  realm
}

test "bad pennies come back as taxes before any good ones do" {
  var realm = realm_with_new_pennies(12)
  trade(edit realm)
  discover(edit realm)
  collect_taxes(edit realm)
  expect realm.coinage.issues[1].at(:treasury) == 400
}

test "merchants find a cheat out sooner than farmers" {
  var realm = realm_with_new_pennies(20)
  trade(edit realm)
  discover(edit realm)
  expect realm.folk(:merchants).beliefs == [240, 220]
  expect realm.folk(:farmers).beliefs == [240, 232]
}

test "prices rise when the cheating is discovered, and not before" {
  var realm = realm_with_new_pennies(20)
  trade(edit realm)
  set_prices(edit realm)
  expect realm.people.all(folk => folk.price == 100)
  discover(edit realm)
  set_prices(edit realm)
  expect realm.folk(:soldiers).price > 100
}

test "nobody learns about coins that never leave the treasury" {
  var realm = Realm.new(1)
  id = realm.open_issue(20)
  realm.coinage.strike(id, 400)
  trade(edit realm)
  discover(edit realm)
  expect realm.people.all(folk => folk.beliefs[id] == 240)
}

test "good coins are buried once bad ones are noticed" {
  var realm = realm_with_new_pennies(12)
  realm.coinage.move(0, 600, :treasury, :purse(:soldiers), :trade)  // Or they'd spend every coin.
  trade(edit realm)
  hoard(edit realm)
  expect realm.coinage.issues[0].at(:hoard(each(Estate.all))) > 0
  expect Estate.all.all(estate => realm.coinage.issues[1].at(:hoard(estate)) == 0)
}

test "nobody hoards while every penny is honest, and old hoards come out" {
  var realm = realm_with_new_pennies(24)
  realm.coinage.move(0, 100, :purse(:farmers), :hoard(:farmers), :saving)
  trade(edit realm)
  hoard(edit realm)
  expect Estate.all.map(estate => realm.coinage.value_at(:hoard(estate))) == [100, 0, 0]
}

test "people dig up only what their purse lacks" {
  var realm = Realm.new(1)
  realm.coinage.move(0, 1500, :purse(:farmers), :hoard(:farmers), :saving)
  collect_taxes(edit realm)
  expect realm.coinage.issues[0].at(:purse(:farmers)) == 0
  expect realm.coinage.issues[0].at(:hoard(:farmers)) == 1300
}

test "good pennies sail by weight, and bad ones come home before some are passed off again" {
  var realm = realm_with_new_pennies(12)
  realm.coinage.move(1, 400, :purse(:soldiers), :abroad, :trade)
  trade_abroad(edit realm)
  expect realm.coinage.received(1, :purse(:merchants)) == 400
  expect realm.coinage.issues[1].at(:abroad) == 213  // 8% of the 2,666d left, rounded down.
  expect realm.coinage.issues[0].at(:abroad) == 1000 - 200 + 434
  expect realm.coinage.bullion == 9600 - 400 * 12 + 2400
}

test "a rise in prices angers the buyers, and a fall doesn't" {
  var realm = realm_with_new_pennies(12)
  realm.folk(:merchants).price = 300
  trade(edit realm)
  set_prices(edit realm)
  expect realm.folk(:merchants).grievances.has(:dear_prices)
  expect not realm.folk(:farmers).grievances.has(:dear_prices)
}

test "people who can't buy what they need are angry" {
  var realm = Realm.new(1)
  trade(edit realm)
  expect realm.folk(:soldiers).anger == 6 + 25  // They lack 150d of their bread, and all their ale.
  expect realm.folk(:farmers).anger == 0
}

test "each estate goes by its own beliefs" {
  var realm = realm_with_new_pennies(12)
  realm.coinage.move(1, 100, :purse(:soldiers), :purse(:farmers), :trade)
  realm.coinage.move(1, 200, :purse(:soldiers), :purse(:merchants), :trade)
  realm.folk(:farmers).beliefs = [200, 240]  // They've got it backward.
  collect_taxes(edit realm)
  expect Estate.all.map(estate => realm.coinage.issues[1].at(:purse(estate))) == [100, 0, 50]
}

// Each estate has the new pennies' worth backward: they think them better than the old ones.
fn realm_that_prefers_bad_pennies() -> Realm {
  var realm = realm_with_new_pennies(12)
  for edit folk in realm.people { folk.beliefs = [150, 200] }
  realm
}

test "people dig up the coins that they believe are poorest" {
  var realm = realm_that_prefers_bad_pennies()
  realm.coinage.move(1, 400, :purse(:soldiers), :hoard(:farmers), :saving)
  realm.coinage.move(0, 1500, :purse(:farmers), :hoard(:farmers), :saving)
  collect_taxes(edit realm)
  expect realm.coinage.issues.map(issue => issue.at(:hoard(:farmers))) == [1300, 400]
}

test "merchants ship the coins that they believe are best, and pass off the others" {
  var realm = realm_that_prefers_bad_pennies()
  realm.coinage.move(1, 400, :purse(:soldiers), :purse(:merchants), :trade)
  realm.coinage.move(0, 2400, :purse(:merchants), :treasury, :tax)
  trade_abroad(edit realm)

  // With 600d for wool they hold 1,100d. 14% of that is 154 old pennies' weight, or 308 new ones.
  // Then 8% of the 792d that's left goes to the fair.
  expect realm.coinage.issues.map(issue => issue.at(:abroad)) == [1000 - 600 + 63, 308]
}

test "foreigners pay with the coins that really are poorest" {
  var realm = realm_that_prefers_bad_pennies()
  realm.coinage.move(1, 400, :purse(:soldiers), :abroad, :trade)
  trade_abroad(edit realm)
  expect realm.coinage.received(1, :purse(:merchants)) == 400
}

// The farmers are paid 100 old pennies and 100 new ones of 12 grains, which they know for what they
// are.
fn realm_where_farmers_took_both() -> Realm {
  var realm = realm_with_new_pennies(12)
  realm.folk(:farmers).beliefs = [240, 120]
  for id in 0..2 {
    realm.coinage.move(id, 100, :purse(:soldiers), :purse(:farmers), :trade)
  }

  realm
}

test "prices go by the believed silver in the takings, over their proclaimed value" {
  // The takings hold 3,600 grains. At 1d a coin that's 18 to the penny, and a fair price is 133.
  (face, price) = each((1, 100), (2, 117), (3, 133), (4, 150))
  var realm = realm_where_farmers_took_both()
  realm.coinage.proclaim(1, face)
  set_prices(edit realm)
  expect realm.folk(:farmers).price == price
}

test "crying up an honest coin raises prices as debasing it would" {
  var realm = Realm.new(1)
  realm.coinage.proclaim(0, 4)
  trade(edit realm)
  set_prices(edit realm)
  expect realm.people.map(folk => folk.price) == [150, 150, 100]  // The soldiers weren't paid.
}

test "people bury the coins that they believe are good, even when they're wrong" {
  var realm = realm_where_farmers_took_both()
  realm.folk(:farmers).beliefs = [150, 200]
  realm.coinage.move(0, 100, :purse(:farmers), :hoard(:farmers), :saving)
  hoard(edit realm)
  expect realm.coinage.issues.map(issue => issue.at(:hoard(:farmers))) == [50, 35]
}

test "a good coin that's cried up comes out of the ground" {
  var realm = realm_where_farmers_took_both()
  realm.folk(:farmers).beliefs = [240, 180]
  realm.coinage.move(0, 101, :purse(:farmers), :hoard(:farmers), :saving)
  realm.coinage.proclaim(0, 4)
  hoard(edit realm)
  expect realm.coinage.issues.map(issue => issue.at(:hoard(:farmers))) == [50, 35]
}

test "a coin that seems better by no more than 2% is neither buried nor dug up" {
  (belief, hoarded) = each((200, 50), (201, 100), (208, 100), (209, 800))
  var realm = realm_where_farmers_took_both()
  realm.folk(:farmers).beliefs = [belief, 200]
  realm.coinage.move(0, 100, :purse(:farmers), :hoard(:farmers), :saving)
  hoard(edit realm)
  expect realm.coinage.issues[0].at(:hoard(:farmers)) == hoarded
}

test "people learn about a coin that they've buried, or were paid and have spent" {
  var realm = realm_with_new_pennies(20)
  realm.coinage.move(1, 400, :purse(:soldiers), :hoard(:farmers), :saving)
  discover(edit realm)
  expect realm.people.map(folk => folk.beliefs[1]) == [232, 240, 228]
}
