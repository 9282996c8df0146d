import ../crown { obey }

test "melting the treasury and minting it thinner makes more pennies" {
  var realm = Realm.new(1)
  expect obey(edit realm, :melt_all) == :melted(900, 21_600)
  expect obey(edit realm, :mint(18, none)) == :minted(1733, 18)
  expect realm.coinage.bullion == 6 and realm.coinage.value_at(:treasury) == 2 * 1733
}

test "a year has one standard, however often the king mints" {
  var realm = Realm.new(1)
  expect obey(edit realm, :mint(20, 100)) == :minted(100, 20)
  expect obey(edit realm, :mint(19, 100)) fails :mint(:dies_already_cut(20, true))
  expect obey(edit realm, :mint(20, 50)) == :minted(50, 20)
  expect realm.coinage.issues.size == 2 and realm.coinage.issues[1].at(:treasury) == 150
}

test "the mint can't use silver that it doesn't have" {
  var realm = Realm.new(1)
  expect obey(edit realm, :mint(24, 401)) fails :mint(:too_little_bullion(400))
}
