test "arrears are named only when there are some" {
  var realm = Realm.new(1)
  expect wages(realm) == "Wages: 900d owed."
  realm.wages_owed += 1
  expect wages(realm) == "Wages: 900.5d owed, including 0.5d of arrears."
}

test "the treasury lists only the issues that it holds" {
  var realm = Realm.new(1)
  _ = realm.open_issue(18)
  expect treasury(realm) == "Treasury: 900d, as 900 old (24gr).\nBullion: 9,600 grains."
}
