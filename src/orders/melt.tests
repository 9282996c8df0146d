import ../crown { obey }

test "the king can't melt coins that he doesn't have" {
  var realm = Realm.new(1)
  expect obey(edit realm, :melt(0, 901)) fails :melt(:too_few_coins(900))
  expect obey(edit realm, :melt(1, none)) fails :melt(:no_such_issue)
  expect obey(edit realm, :melt(0, none)) == :melted(900, 21_600)
  expect obey(edit realm, :melt_all) fails :melt(:too_few_coins(0))
}
