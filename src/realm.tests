test "a new penny is taken to be like what each estate believes is in its own purse" {
  var realm = Realm.new(1)
  id = realm.open_issue(12)
  realm.coinage.strike(id, 400)
  realm.coinage.move(id, 400, :treasury, :purse(:soldiers), :trade)
  realm.coinage.move(0, 2500, :purse(:merchants), :hoard(:merchants), :saving)
  for edit folk in realm.people { folk.beliefs = [200, 180] }
  realm.year += 1
  _ = realm.open_issue(21)

  // The merchants' purse is empty, so they remember the old penny as it really was.
  expect realm.people.map(folk => folk.beliefs[2]) == [200, 240, 190]
}
