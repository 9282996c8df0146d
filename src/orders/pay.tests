import ../crown { obey }

test "wages are paid in the treasury's poorest coins, and never twice" {
  var realm = Realm.new(1)
  _ = obey(edit realm, :mint(12, none))
  expect obey(edit realm, :pay(1801)) fails :pay(:more_than_owed(1800))
  expect obey(edit realm, :pay(200)) == :paid(200)
  expect obey(edit realm, :pay(none)) == :paid(1600)
  expect realm.coinage.issues.map(issue => issue.at(:purse(:soldiers))) == [500, 800]
  expect obey(edit realm, :pay(none)) fails :pay(:more_than_owed(0))
}

test "a short treasury pays what it can" {
  var realm = Realm.new(1)
  expect obey(edit realm, :repair(2)) == :repaired(2, 400)
  expect obey(edit realm, :pay(1800)) fails :pay(:cannot_afford(1800))
  expect obey(edit realm, :pay(none)) == :paid(1400)
  expect realm.wages_owed == 400
  expect obey(edit realm, :pay(none)) fails :pay(:cannot_afford(400))
  expect obey(edit realm, :repair(none)) fails :repair(:cannot_afford(200))
}
