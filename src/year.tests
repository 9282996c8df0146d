test "unpaid wages are carried over, and unmended leaks spread" {
  var realm = Realm.new()
  pass(edit realm)
  expect realm.year == 2 and realm.wages_owed == 3600 and realm.leaks == 14
}
