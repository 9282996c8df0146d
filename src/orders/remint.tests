import server/scenarios
import ../commands
import ../helpers { unwrapped }
import ../main { answers, usual_year }

test "an issue whose dies are recut is taken as a new one would be" (
  first: Grains,
  second: Grains,
) {
  var reminted = Realm.new(1), fresh = Realm.new(1)
  id = reminted.open_issue(first)
  judge_afresh(edit reminted, id, second)
  reminted.coinage.recut_dies(id, second)
  _ = fresh.open_issue(second)
  expect reminted == fresh
}

test "a slip at the mint is put right, and leaves no mark on the account" with scenarios {
  output = answers("melt all\nmint 2\nmint 18\nremint 18\npay\nrepair\nnext\nremint 20\n")
  expect output.contains("""
    The mint strikes 15,600 pennies of 2 grains.
      (Treasury 15,600d, bullion 0 grains.)
    This year's dies are already cut for 2 grains. To melt this year's pennies and
    start afresh, type remint in place of mint.
    The mint melts 15,600 pennies, and strikes 1,733 pennies of 18 grains.
      (Treasury 1,733d, bullion 6 grains.)
    """)
  expect output.contains("""
    old      -900       .    1394    .     561   600      .   3545   1394     961
    y1       1733    1200       .    .     275     .   1233    225      .     275
    Silver in grains: 144,780 coin + 2,406 bullion + 92,814 exported = 240,000.
    """)
  expect output.ends_with("No dies have been cut this year, so there's nothing to remint.")
}

test "a remint needs dies that are cut for other silver" with scenarios {
  expect answers("remint 20\nmint 20\nremint 20\n") == """
    No dies have been cut this year, so there's nothing to remint.
    The mint strikes 480 pennies of 20 grains.
      (Treasury 1,380d, bullion 0 grains.)
    This year's dies are already cut for 20 grains.
    """

  mistakes: List<commands.Mistake> = [:grains, :grains, :grains, :amount]
  expect answers("mint 20\nremint\nremint 0\nremint 25\nremint 18 many\n")
    .ends_with(mistakes.map(mistake => mistake.advice).join("\n"))
}

test "a remint counts the silver that it melts, and later orders use its dies" with scenarios {
  expect answers("mint 24\nremint 12 801\nremint 12 500\nmint 24\nmint 12\nremint 16 0\n") == """
    The mint strikes 400 pennies of 24 grains.
      (Treasury 1,300d, bullion 0 grains.)
    Even with this year's issue melted, there's silver for only 800 pennies.
    The mint melts 400 pennies, and strikes 500 pennies of 12 grains.
      (Treasury 1,400d, bullion 3,600 grains.)
    This year's dies are already cut for 12 grains. To melt this year's pennies
    and start afresh, type remint in place of mint.
    The mint strikes 300 pennies of 12 grains.
      (Treasury 1,700d, bullion 0 grains.)
    The mint melts 800 pennies, and strikes none. The dies are cut for 16 grains.
      (Treasury 900d, bullion 9,600 grains.)
    """
}

test "people take a reminted penny for a new one" with scenarios {
  output = answers("mint 4\ncoins\nremint 22 all\ncoins\n")
  expect output.contains("""
    y1        1d       4     12.0        8.0      10.0
    The mint melts 2,400 pennies, and strikes 436 pennies of 22 grains.
      (Treasury 1,336d, bullion 8 grains.)
    """)
  expect output.ends_with("""
    old       1d      24     24.0       24.0      24.0
    y1        1d      22     24.0       24.0      24.0
    """)
}

test "a proclamation outlasts a remint" with scenarios {
  expect answers("mint 20\nproclaim y1 1.5\nremint 16\nproclaim old 1.5\n").ends_with("""
    The mint melts 480 pennies, and strikes 600 pennies of 16 grains.
      (Treasury 1,800d, bullion 0 grains.)
    The heralds are hoarse. There's one proclamation a year.
    """)
}

test "a remint leaves older issues alone" with scenarios {
  output = answers(usual_year(18) + "mint 24\nremint 12\nlook\ncoins\n")
  expect output.contains("The mint strikes 100 pennies of 24 grains.")
  expect output.contains("melts 100 pennies, and strikes 200 pennies of 12 grains.")
  expect output.contains("Treasury: 1,433d, as 1,233 y1 (18gr), 200 y2 (12gr).\nBullion: 6 grains.")
  expect output.ends_with("y2        1d      12     20.0       16.0      18.0")
}

test "a slip that's reminted to no coins has no line in the account" with scenarios {
  rest = "next\nfollow y1\ncoins\n"
  mended =
    answers("mint 2\nremint 20 0\n" + rest).cut_text("The account").1 else panic("no account")
  expect answers("mint 20 0\n" + rest).ends_with(mended)
}

test "it's too late to remint once a penny has been paid out, in any way" with scenarios {
  (order, spent) = each(
    ("pay 1", "1 penny"),
    ("pay 1\nmelt all", "1 penny"),
    ("repair 1", "100 pennies"),
    ("build 1", "60 pennies"),
    ("recall old", "2,450 pennies"),
  )

  expect unwrapped(answers("remint 24\n", after: "mint 12\n{order}\n"))
    == "It's too late to recut the dies. You've paid out {spent} of this year's issue, "
      + "and a coin keeps the silver that it was struck with."
}

test "paying in older coins doesn't stand in the way of a remint" with scenarios {
  expect answers("mint 24\nproclaim old 2\npay\nremint 12\n").contains("melts 400 pennies")
}

test "a refused mint points to remint only where that would be obeyed" with scenarios {
  expect answers("mint 24\nmint 12 800\n").contains("remint")
  expect answers(each("mint 24\nmint 12 801\n", "mint 24\npay 1\nmint 12\n"))
    .ends_with("This year's dies are already cut for 24 grains.")
}
