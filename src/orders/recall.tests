import server/scenarios
import ../crown { obey }
import ../main { answers, play, usual_year }

test "a recall into thinner coin profits the crown, and drives half the old coin underground" {
  var realm = Realm.new(1)
  _ = obey(edit realm, :mint(12, 0))
  expect obey(edit realm, :recall(0)) == :recalled(2450, 2450, 2450, true)
  expect realm.coinage.bullion == 9600 + 2450 * 12
  expect realm.coinage.issues.map(issue => issue.at(:hoard(:farmers))) == [1000, 0]
  expect realm.coinage.issues.map(issue => issue.at(:purse(:farmers))) == [0, 1000]
  expect realm.folk(:farmers).anger == 15 + 20  // Half their money seems to lose 2/5 of its silver.
  expect obey(edit realm, :recall(0)) fails :recall(:nothing_to_recall)
}

test "a recall shows up a cheat that would have passed in the market" {
  var realm = Realm.new(1)
  _ = obey(edit realm, :mint(20, 0))
  expect realm.people.all(folk => folk.beliefs[1] == 240)
  expect obey(edit realm, :recall(0)) == :recalled(2450, 2450, 2450, true)
  expect realm.people.all(folk => folk.beliefs[1] == 210)
}

test "people who lose nothing bring everything" {
  var realm = Realm.new(1)
  _ = obey(edit realm, :mint(24, 0))
  expect obey(edit realm, :recall(0)) == :recalled(4900, 4900, 0, false)
  expect realm.people.all(folk => folk.anger == 0)
}

test "a recall into better coin is paid for with the crown's silver" {
  var realm = Realm.new(1)
  _ = obey(edit realm, :mint(12, none))
  realm.coinage.move(1, 800, :treasury, :hoard(:farmers), :saving)
  realm.folk(:farmers).beliefs[1] = 120
  realm.year += 1
  _ = obey(edit realm, :mint(24, 0))
  expect obey(edit realm, :recall(1)) fails :recall(:cannot_replace(9600))
  _ = obey(edit realm, :melt(0, 400))
  _ = obey(edit realm, :mint(24, 399))
  expect obey(edit realm, :recall(1)) == :recalled(800, 800, 0, false)
  expect realm.coinage.bullion == 0 and realm.coinage.issues[2].at(:purse(:farmers)) == 800
}

test "a recall needs a newer issue to pay with" {
  var realm = Realm.new(1)
  expect obey(edit realm, :recall(0)) fails :recall(:no_issue_to_pay_with)
  _ = obey(edit realm, :mint(20, 0))
  expect obey(edit realm, :recall(1)) fails :recall(:recalls_itself)
  expect obey(edit realm, :recall(2)) fails :recall(:no_such_issue)
}

test "people who underrate the old coin give it up gladly" {
  var realm = Realm.new(1)
  _ = obey(edit realm, :mint(20, 0))
  for edit folk in realm.people { folk.beliefs = [200, 200] }
  expect obey(edit realm, :recall(0)) == :recalled(4900, 4900, 0, false)
  expect realm.people.all(folk => folk.anger == 0)
}

test "people who overrate the old coin hide it from a better one, and feel robbed" {
  var realm = Realm.new(1)
  _ = obey(edit realm, :mint(12, none))
  realm.coinage.move(1, 101, :treasury, :purse(:soldiers), :trade)
  realm.coinage.move(1, 50, :treasury, :hoard(:soldiers), :saving)
  realm.year += 1
  _ = obey(edit realm, :melt_all)
  _ = obey(edit realm, :mint(16, 0))
  realm.folk(:soldiers).beliefs = [240, 240, 160]
  expect obey(edit realm, :recall(1)) == :recalled(50, 50, 101, true)
  expect realm.coinage.issues[1].at(:hoard(:soldiers)) == 101
  expect realm.folk(:soldiers).anger == 15 + 2  // A third of 50d seems lost, out of their 551d.
}

test "a recall judges and repays both coins at their proclaimed values" {
  var realm = Realm.new(1)
  _ = obey(edit realm, :mint(18, 0))
  _ = obey(edit realm, :proclaim(0, 3))
  expect obey(edit realm, :recall(0)) fails :recall(:cannot_replace(7350 * 18 - 4900 * 24 - 9600))
  _ = obey(edit realm, :melt_all)
  expect obey(edit realm, :recall(0)) == :recalled(4900, 7350, 0, false)
}

test "the bailiffs anger nobody from whom they get nothing" {
  var realm = Realm.new(1)
  realm.coinage.move(0, 400, :purse(:soldiers), :hoard(:soldiers), :saving)
  _ = obey(edit realm, :mint(12, 0))
  expect obey(edit realm, :recall(0)) == :recalled(2250, 2250, 2650, true)
  expect realm.folk(:soldiers).anger == 0
}

test "the people's reaction to a recall is shown at once" with scenarios {
  expect play("mint 12 0\nrecall old\n").contains("35  grumbling (recall +35)")
}

test "a recall counts the coins that were buried in earlier years" with scenarios {
  expect answers("recall old\n", after: usual_year(18) + "mint 12 0\n").starts_with("""
    The mint takes in 1,772 pennies, and gives back 1,772 of this year's. Another
    3,167 pennies can't be found, and the gardens look freshly dug.
      (Treasury 1,233d, bullion 23,670 grains.)
    """)
  expect answers("recall old\n", after: usual_year(18) + "mint 24 0\n").starts_with("""
    The mint takes in 3,353 pennies, and gives back 3,353 of this year's. Another
    1,586 pennies can't be found, and the gardens look freshly dug.
      (Treasury 1,233d, bullion 2,406 grains.)
    """)
  expect answers("recall y1\n", after: usual_year(18) + "mint 24 0\n").starts_with("""
    The mint takes in 225 pennies, and gives back 225 of this year's.
      (Treasury 1,233d, bullion 1,056 grains.)
    """)
}

test "a recall that buries nothing tells of old hoards, and of no digging" with scenarios {
  years = usual_year(20).repeat(5)
  expect answers("recall y4\n", after: years + "mint 20 0\n").starts_with("""
    The mint takes in 623 pennies, and gives back 623 of this year's. Another 52
    pennies can't be found.
      (Treasury 1,337d, bullion 2,404 grains.)
    """)
}

test "a recall that lacks dies, an older issue or coins to call in says so" with scenarios {
  expect answers("recall old\nmint 12 0\nrecall y1\n") == """
    A recall is paid in this year's pennies, so mint first. To cut the dies alone,
    mint no coins: mint 22 0
    The dies are cut for 12 grains, but nothing is struck.
      (Treasury 900d, bullion 9,600 grains.)
    This year's pennies are what a recall is paid in. Name an older issue.
    """
  expect answers("recall old\n", after: "mint 12 0\nrecall old\n")
    == "Nobody will admit to having any."
}

test "a king is told how much bullion it would take to recall a cried-up coin" with scenarios {
  expect answers("proclaim old 1.5\n", after: "mint 18 0\n").starts_with("""
    The heralds cry the old penny at 1.5d. It still holds 24 grains.
      (Treasury 1,350d, bullion 9,600 grains.)
    """)
  expect answers("recall old\n", after: "mint 18 0\nproclaim old 1.5\n")
    == "To replace those coins, the mint needs another 5,100 grains of bullion."
}
