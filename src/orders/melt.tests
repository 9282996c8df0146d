import server/scenarios
import ../crown { obey }
import ../main { answers }

test "the king can't melt coins that he doesn't have" {
  var realm = Realm.new(1)
  expect obey(edit realm, :melt(0, 901)) fails :melt(:too_few_coins(900))
  expect obey(edit realm, :melt(1, none)) fails :melt(:no_such_issue)
  expect obey(edit realm, :melt(0, none)) == :melted(900, 21_600)
  expect obey(edit realm, :melt_all) fails :melt(:too_few_coins(0))
}

test "melt 1 melts nothing, and melt y1 1 melts one penny" with scenarios {
  expect answers("melt all\nmint 18\nmelt 1\nmelt y1 1\nmelt y20\n").ends_with("""
      (Treasury 1,733d, bullion 6 grains.)
    Name an issue as the account does, such as old or y3.
    You melt 1 penny down to 18 grains.
      (Treasury 1,732d, bullion 24 grains.)
    No such issue was ever struck.
    """)
}
