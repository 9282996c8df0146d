test "a perfect reign scores 100" {
  text = write(Realm { ..Realm.new(1), leaks: 0 }, :old_age)
  expect text.contains("Sterling") and text.contains("100 in all") and text.contains("leave 24.0.")
}

test "crying up the coin is judged as debasing it" {
  var realm = Realm { ..Realm.new(1), leaks: 20 }
  realm.coinage.proclaim(0, 4)
  for estate in Estate.all { realm.provoke(estate, :dear_prices, 60) }
  text = write(realm, :old_age)
  expect text.contains("the Bad Penny") and text.contains("40 in all")
  expect text.contains("leave 12.0.")
}
