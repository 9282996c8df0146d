import ./coinage { Grains }

// The first year, in which the king has put 400 new pennies in the soldiers' purses.
fn realm_with_new_pennies(grains: Grains) -> Realm {
  var realm = Realm.new()
  id = realm.open_issue(grains)
  realm.coinage.strike(id, 400)
  realm.coinage.move(id, 400, :treasury, :purse(:soldiers), :trade)
  realm
}

test "bad pennies come back as taxes before any good ones do" {
  var realm = realm_with_new_pennies(12)
  trade(edit realm)
  discover(edit realm)
  collect_taxes(edit realm)
  expect realm.coinage.issues[1].at(:treasury) == 400
}

test "merchants find a cheat out sooner than farmers" {
  var realm = realm_with_new_pennies(20)
  trade(edit realm)
  discover(edit realm)
  expect realm.folk(:merchants).beliefs == [240, 220]
  expect realm.folk(:farmers).beliefs == [240, 232]
}

test "prices rise when the cheating is discovered, and not before" {
  var realm = realm_with_new_pennies(20)
  trade(edit realm)
  set_prices(edit realm)
  expect realm.people.all(folk => folk.price == 100)
  discover(edit realm)
  set_prices(edit realm)
  expect realm.folk(:soldiers).price > 100
}

test "nobody learns about coins that never leave the treasury" {
  var realm = Realm.new()
  id = realm.open_issue(20)
  realm.coinage.strike(id, 400)
  trade(edit realm)
  discover(edit realm)
  expect realm.people.all(folk => folk.beliefs[id] == 240)
}
