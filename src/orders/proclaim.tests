import ../crown { obey }

test "crying a coin up fills the treasury with pence, but not with silver" {
  var realm = Realm.new(1)
  expect obey(edit realm, :proclaim(0, 4)) == :proclaimed(0, 4, 24)
  expect realm.coinage.value_at(:treasury) == 3600 and realm.people.all(folk => folk.anger == 0)
  expect obey(edit realm, :melt_all) == :melted(900, 21_600)
}

test "crying a coin down angers those who hold it, and can't be undone that year" {
  var realm = Realm.new(1)
  expect obey(edit realm, :proclaim(0, 2)) fails :proclaim(:same_face(2))
  expect obey(edit realm, :proclaim(1, 1)) fails :proclaim(:no_such_issue)
  _ = obey(edit realm, :proclaim(0, 1))
  expect realm.people.all(folk => folk.anger == 125)
  expect obey(edit realm, :proclaim(0, 2)) fails :proclaim(:already_proclaimed)
}
