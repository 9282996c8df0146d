import server/scenarios
import ../crown { obey }
import ../main { play }

test "crying a coin up fills the treasury with pence, but not with silver" {
  var realm = Realm.new(1)
  expect obey(edit realm, :proclaim(0, 4)) == :proclaimed(0, 4, 24)
  expect realm.coinage.value_at(:treasury) == 3600 and realm.people.all(folk => folk.anger == 0)
  expect obey(edit realm, :melt_all) == :melted(900, 21_600)
}

test "crying a coin down angers those who hold it, and can't be undone that year" {
  var realm = Realm.new(1)
  expect obey(edit realm, :proclaim(0, 2)) fails :proclaim(:same_face(2))
  expect obey(edit realm, :proclaim(1, 1)) fails :proclaim(:no_such_issue)
  _ = obey(edit realm, :proclaim(0, 1))
  expect realm.people.all(folk => folk.anger == 125)
  expect obey(edit realm, :proclaim(0, 2)) fails :proclaim(:already_proclaimed)
}

test "a coin's proclaimed value, real silver and reputation are three things" with scenarios {
  expect play("mint 16\nproclaim y1 1.5\ncoins\n").contains("""
    Issue  Value  Really  Farmers  Merchants  Soldiers
    old       1d      24     24.0       24.0      24.0
    y1      1.5d      16     24.0       20.0      22.0
    """)
}

test "the treasury shows a coin's value once it's been proclaimed" with scenarios {
  expect play("mint 16\nproclaim y1 1.5\nlook\n")
    .contains("Treasury: 1,800d, as 900 old (24gr), 600 y1 (16gr at 1.5d).")
}
