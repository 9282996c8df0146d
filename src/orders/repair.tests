import server/scenarios
import ../crown { obey }
import ../main { answers }

test "the masons mend as many leaks as there are, or as the king can afford" {
  var realm = Realm.new(1)
  expect obey(edit realm, :repair(12)) fails :repair(:too_few_leaks(11))
  expect obey(edit realm, :repair(none)) == :repaired(9, 1800)
  _ = obey(edit realm, :mint(24, none))
  expect obey(edit realm, :repair(none)) == :repaired(2, 400)
  expect obey(edit realm, :repair(none)) fails :repair(:too_few_leaks(0))
}

test "a sound roof needs no masons" with scenarios {
  expect answers("repair\n", after: "mint 4 1200\nrepair\n") == "The roof doesn't leak."
}
