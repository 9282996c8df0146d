import ./crown

test "unpaid wages are carried over, and unmended leaks spread" {
  var realm = Realm.new()
  expect pass(edit realm) is none
  expect realm.year == 2 and realm.wages_owed == 3600 and realm.leaks == 14
}

test "soldiers who go two years unpaid mutiny" {
  var realm = Realm.new()
  expect pass(edit realm) is none
  expect pass(edit realm) == :uprising(:soldiers)
}

test "the roof falls in at 25 leaks, even in the last year" {
  var realm = Realm { ..Realm.new(), year: each(1, 15), leaks: 19 }
  expect pass(edit realm) == :roof_fell
}

test "a king who lasts 15 years dies in bed" {
  var realm = Realm { ..Realm.new(), year: 14, leaks: 0 }
  _ = crown.obey(edit realm, :pay(none))
  expect pass(edit realm) is none
  _ = crown.obey(edit realm, :pay(none))
  expect pass(edit realm) == :old_age
}

test "anger fades when nothing feeds it" {
  var realm = Realm.new()
  realm.provoke(:farmers, :dear_prices, 50)
  _ = pass(edit realm)
  expect realm.folk(:farmers).anger == 42 and realm.folk(:farmers).grievances.is_empty()
}
