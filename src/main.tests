// These tests play the real program on a simulated machine.
import server/scenarios { run_command }
import ./helpers { is_readable, unwrapped }

// Returns all that a game prints when these lines are typed.
fn play(input: Str, seed: u32 = 29) -> Text {
  var output = ""
  scenarios.run(main, autostart: false, () => {
    run = run_command("--seed {seed}", input: input)
    expect run.exit_code == 0 and run.stderr == ""
    output = run.stdout
  })

  output
}

// Returns just what reign 29 prints for these orders, when they come after some others.
fn answers(orders: Str, after: Str = "") -> Text {
  whole = play(after + orders)
  (whole.strip_prefix(play(after)) else panic("the reign went another way")).trim_end()
}

// The figure in one column after a label, on each line that starts with that label.
fn figures_shown(output: Str, label: Str, column: Size = 0) -> List<Int> {
  rows = output.lines().filter_map(line => line.strip_prefix(label))
  rows.filter_map(row => (try row.words().get(column)).to_int())
}

fn anger_shown(output: Str, estate: Str) -> List<Int> { figures_shown(output, estate, column: 1) }

// A year's account, each time that it was printed.
fn accounts_shown(output: Str, year: Int) -> List<Text> {
  pieces = output.split_text("The account for year {year},").list()
  pieces[1..].map(piece => "{piece.cut_text("\n\n").0.trim_end()}")
}

// The king recoins his treasury, pays the soldiers and mends what he can.
fn usual_orders(grains: Int) -> Text { "melt all\nmint {grains}\npay\nrepair\n" }

fn usual_year(grains: Int) -> Text { usual_orders(grains) + "next\n" }

// First orders that buy a sound roof with one bad issue.
const bad_issue = "mint 4 1200\nrepair\npay\n"

const building_year = "melt all\nmint 20\nbuild\npay\nrepair\nnext\n"

// The first years of a king who builds in every one.
fn building_years(count: Size) -> Text {
  bad_issue + "build\nnext\n" + building_year.repeat(count - 1)
}

// The first years of a king who builds with what's left over, and has a spire after fifteen.
fn spire_years(count: Size) -> Text {
  bad_issue + "next\n" + (usual_orders(18) + "build\nnext\n").repeat(count - 1)
}

test "each order is answered with what the crown has left" with scenarios {
  expect play("melt all\nmint 18\n").contains("""
    You melt 900 pennies down to 21,600 grains.
      (Treasury 0d, bullion 31,200 grains.)
    The mint strikes 1,733 pennies of 18 grains.
      (Treasury 1,733d, bullion 6 grains.)
    """)
}

test "mistakes and refusals are explained, and change nothing" with scenarios {
  output = play("mint 30\n\nmelt old 901\nlook\n")
  expect output.contains("A penny holds from 1 to 24 grains")
  expect output.contains("The treasury has only 900 pennies of that issue.")
  expect output.count(court.situation(Realm.new(29))) == 2
}

test "nothing is obeyed after quit" with scenarios {
  expect not play("quit\nmelt all\n").contains("You melt")
}

test "each year ends with an account, and an issue can be followed through them" with scenarios {
  output = play("account\nmint 18\nfollow y1\npay\nnext\nnext\nfollow y1\nfollow y2\n")
  expect output.contains("The first account is drawn up when this year ends.")
  expect output.contains("No account has mentioned that issue yet.")
  expect output.contains("The account for year 2") and output.count("= 240,000.") == 2
  expect output.contains("The travels of the y1 pennies:")
  expect output.contains("No such issue was ever struck.")
}

test "the game stops when the reign does" with scenarios {
  output = play("next\nnext\nmelt all\n")
  expect output.contains("The soldiers mutiny") and not output.contains("You melt")
}

test "a coin's proclaimed value, real silver and reputation are three things" with scenarios {
  expect play("mint 16\nproclaim y1 1.5\ncoins\n").contains("""
    Issue  Value  Really  Farmers  Merchants  Soldiers
    old       1d      24     24.0       24.0      24.0
    y1      1.5d      16     24.0       20.0      22.0
    """)
}

test "the treasury shows a coin's value once it's been proclaimed" with scenarios {
  expect play("mint 16\nproclaim y1 1.5\nlook\n")
    .contains("Treasury: 1,800d, as 900 old (24gr), 600 y1 (16gr at 1.5d).")
}

test "a whole reign fits in 80 columns, and the seed replays it" with scenarios {
  years = List.filled_by(15, year => usual_year(20 - (year + 1) / 2))
  input = "help\n" + years.join("coins\nfollow old\n")
  output = play(input, seed: 1)
  expect output.contains("You die in your bed")
  expect is_readable(output)
  expect output == play(input, seed: 1)
}

test "the people's reaction to a recall is shown at once" with scenarios {
  expect play("mint 12 0\nrecall old\n").contains("35  grumbling (recall +35)")
}

test "last year's account reads the same after this year's orders" with scenarios {
  output = play("pay\nnext\nmelt all\naccount\n")
  expect output.count("136,896 coin + 12,000 bullion + 91,104 exported") == 2
}

test "an estate with many grievances still fits in 80 columns" with scenarios {
  output = play("mint 12\npay 450\nnext\nmint 12\npay 900\nrecall old\nproclaim y2 0.5\n")
  expect is_readable(output)
}

// The three years before the drought, which leave 20 leaks.
const until_drought =
  "mint 24\npay\nrepair\nnext\nmint 24\npay\nnext\nmint 24\npay\nrepair 2\nnext\n"

test "a roof with 20 leaks keeps through a drought, as the omen says" with scenarios {
  output = play(until_drought + "pay\nnext\n")
  expect output.contains("Year 4 of 15 =====\nDrought. The roof will keep")
  expect figures_shown(output, "Roof:") == [11, 10, 14, 20, 20]
  expect output.contains("Cheats will be found out.\nTreasury: 1,440d")
}

test "a drought leaves what the masons left, and leaks breed again the year after" with scenarios {
  fallen = play(until_drought + "pay\nrepair 1\nnext\npay\nnext\n")
  expect figures_shown(fallen, "Roof:") == [11, 10, 14, 20, 19]
  expect fallen.contains("The reign ends in year 5 =====\nThe roof comes down")

  standing = play(until_drought + "pay\nrepair 2\nnext\npay\nnext\n")
  expect figures_shown(standing, "Roof:") == [11, 10, 14, 20, 18, 24]
}

test "a king survives next at 102 anger, and the introduction and help say why" with scenarios {
  output = play("mint 20\nnext\npay\nproclaim y1 0.5\nnext\nhelp\n")
  expect anger_shown(output, "Soldiers").last_items(2) == [102, 86]
  expect output.contains("Year 3 of 15")
  expect unwrapped(output).count("anger first fades by 15%") == 2
  expect is_readable(output)
}

test "anger that's still 100 or more once it has faded deposes the king" with scenarios {
  output = play("pay\nproclaim old 0.5\nnext\n", seed: 2)
  expect anger_shown(output, "Farmers") == [0, 125, 106]
  expect anger_shown(output, "Merchants") == [0, 125, 106]
  expect anger_shown(output, "Soldiers") == [0, 125, 121]
  expect output.contains("The reign ends in year 1 =====\nThe soldiers mutiny")
}

test "all does as much as can be done, and is refused as the bare order is" with scenarios {
  output = play("mint 20 all\npay all\nrepair all\nmelt old all\nrepair all\n")
  expect output.contains("The mint strikes 480 pennies of 20 grains.")
  expect output.contains("The soldiers take 900d")
  expect output.contains("The masons mend 4 leaks for 400d, leaving 7.")
  expect output.contains("You melt 80 pennies down to 1,920 grains.")
  expect output.ends_with("That takes 100d, which is more than the treasury holds.\n")
  expect output == play("mint 20\npay\nrepair\nmelt old\nrepair\n")
}

test "all in place of grains, an issue or a coin's value changes nothing" with scenarios {
  output = play("mint all\nrecall all\nproclaim old all\nlook\n")
  mistakes: List<commands.Mistake> = [:grains, :issue, :pence]
  advice = mistakes.map(mistake => mistake.advice).join("\n")
  expect output.ends_with("{advice}\n{court.situation(Realm.new(29))}\n")
}

test "three courses may be laid in a year, over all its orders" with scenarios {
  expect answers("build 4\nbuild 0\nbuild 2\nbuild 2\nbuild all\nbuild\n") == """
    The masons can lay only 3 more courses this year.
    An order to build is for at least one course.
    The masons lay 2 courses for 120d, making 2.
      (Treasury 780d, bullion 9,600 grains.)
    The masons can lay only 1 more course this year.
    The masons lay 1 course for 60d, making 3.
      (Treasury 720d, bullion 9,600 grains.)
    The masons have laid their 3 courses for this year.
    """
}

test "a short treasury builds what it can" with scenarios {
  expect answers("pay 790\nbuild 2\nbuild\nbuild\n").ends_with("""
      (Treasury 110d, bullion 9,600 grains.)
    That takes 120d, which is more than the treasury holds.
    The masons lay 1 course for 60d, making 1.
      (Treasury 50d, bullion 9,600 grains.)
    That takes 60d, which is more than the treasury holds.
    """)
}

test "neither estate gives change for a course" with scenarios {
  expect answers("proclaim old 1.5\nbuild 1\n").ends_with("""
    The masons lay 1 course for 61.5d, making 1.
      (Treasury 1,288.5d, bullion 9,600 grains.)
    """)
}

test "a course is refused whole if paying the farmers leaves the merchants short" with scenarios {
  orders = "proclaim old 1.5\nmelt old 860\n"
  refusal = "The farmers give no change, so the merchants would get only 39d of their 40d.\n"
  output = answers(orders + "build\nlook\nnext\n")
  expect output.contains("(Treasury 60d, bullion 30,240 grains.)\n{refusal}")
  expect output.replace(refusal, "") == answers(orders + "look\nnext\n")
}

test "neglected work keeps through the drought, and then falls back to the choir" with scenarios {
  output = play(building_years(3) + usual_year(20).repeat(4))
  expect figures_shown(output, "Cathedral:") == [0, 1, 4, 7, 7, 6, 5, 5]
  expect output.count("A course of the cathedral falls") == 2
  expect output.contains("falls, leaving 6.\n\n===== Year 6 ")
  expect output.contains("falls, leaving 5.\n\n===== Year 7 ")
}

test "a course falls even in the last year" with scenarios {
  years = usual_year(20).repeat(12) + building_year + usual_year(20)
  output = play(bad_issue + "next\n" + years)
  expect output.contains("falls, leaving 2.") and output.contains("You die in your bed")
  expect unwrapped(output).contains("and 2 of 30 for the cathedral")
}

test "the plate begins with the choir, and is empty while everyone is angry" with scenarios {
  output = play(building_years(5))
  expect figures_shown(output, "Cathedral:") == [0, 1, 4, 7, 10, 13]
  expect not accounts_shown(output, 2)[0].contains("plate")
  for year in [3, 4] {
    expect accounts_shown(output, year)[0].ends_with("\nNothing came from the plate.")
  }

  expect anger_shown(output, "Merchants")[3..5] == [34, 28]
  expect accounts_shown(output, 5)[0].contains("\nThe plate brought 27d,")
  expect output.cut_text("Year 6 of 15").1?.contains("Treasury: 1,384d") == true
}

test "the shrine brings pilgrims that year, with the king's worst pennies" with scenarios {
  output = play(building_years(6) + "melt all\naccount\n")
  expect output.contains("making 16. The shrine is finished")
  [first, again] = accounts_shown(output, 6) else panic("not printed twice")
  expect first == again and first.contains("The taxes came as 1,313 pennies")
  expect first.ends_with("""
    The plate brought 24d, in coins averaging 20.0 grains.
    The pilgrims brought 100d, in coins averaging 4.0 grains.
    """)

  row = first.lines().first_where(line => line.starts_with("y1 ")) else panic("no line for y1")
  cells = row.words().list()
  expect [2, 6, 7, 10].map(column => cells[column]) == ["13", "267", "113", "54"]
  expect output.cut_text("Year 7 of 15").1?.contains("Treasury: 1,450d") == true
}

test "fourteen honest years with no cathedral score 67" with scenarios {
  years = usual_year(24).repeat(14)
  expect unwrapped(play(bad_issue + "next\n" + years)).contains(
    "Osric the Sterling. They give you 40 of 40 for the coin, 13 of 15 for the roof, "
      + "14 of 15 for the peace and 0 of 30 for the cathedral: 67 in all."
  )
}

test "a thinner penny finishes the spire, and scores 86" with scenarios {
  output = play(spire_years(15))
  last_year = output.cut_text("Year 15 of 15").1 else panic("the king fell")
  expect figures_shown(last_year, "Cathedral:") == [28]
    and last_year.contains("The masons lay 2 courses")
  expect last_year.contains("making 30. The spire is finished")
  expect unwrapped(last_year).contains(
    "Osric the Builder. They give you 30 of 40 for the coin, 13 of 15 for the roof, "
      + "13 of 15 for the peace and 30 of 30 for the cathedral: 86 in all."
  )
  expect is_readable(output)
}

test "a slip at the mint is put right, and leaves no mark on the account" with scenarios {
  output = answers("melt all\nmint 2\nmint 18\nremint 18\npay\nrepair\nnext\nremint 20\n")
  expect output.contains("""
    The mint strikes 15,600 pennies of 2 grains.
      (Treasury 15,600d, bullion 0 grains.)
    This year's dies are already cut for 2 grains. To melt this year's pennies and
    start afresh, type remint in place of mint.
    The mint melts 15,600 pennies, and strikes 1,733 pennies of 18 grains.
      (Treasury 1,733d, bullion 6 grains.)
    """)
  expect output.contains("""
    old      -900       .    1394    .     561   600      .   3545   1394     961
    y1       1733    1200       .    .     275     .   1233    225      .     275
    Silver in grains: 144,780 coin + 2,406 bullion + 92,814 exported = 240,000.
    """)
  expect output.ends_with("No dies have been cut this year, so there's nothing to remint.")
}

test "a remint needs dies that are cut for other silver" with scenarios {
  expect answers("remint 20\nmint 20\nremint 20\n") == """
    No dies have been cut this year, so there's nothing to remint.
    The mint strikes 480 pennies of 20 grains.
      (Treasury 1,380d, bullion 0 grains.)
    This year's dies are already cut for 20 grains.
    """

  mistakes: List<commands.Mistake> = [:grains, :grains, :grains, :amount]
  expect answers("mint 20\nremint\nremint 0\nremint 25\nremint 18 many\n")
    .ends_with(mistakes.map(mistake => mistake.advice).join("\n"))
}

test "a remint counts the silver that it melts, and later orders use its dies" with scenarios {
  expect answers("mint 24\nremint 12 801\nremint 12 500\nmint 24\nmint 12\nremint 16 0\n") == """
    The mint strikes 400 pennies of 24 grains.
      (Treasury 1,300d, bullion 0 grains.)
    Even with this year's issue melted, there's silver for only 800 pennies.
    The mint melts 400 pennies, and strikes 500 pennies of 12 grains.
      (Treasury 1,400d, bullion 3,600 grains.)
    This year's dies are already cut for 12 grains. To melt this year's pennies
    and start afresh, type remint in place of mint.
    The mint strikes 300 pennies of 12 grains.
      (Treasury 1,700d, bullion 0 grains.)
    The mint melts 800 pennies, and strikes none. The dies are cut for 16 grains.
      (Treasury 900d, bullion 9,600 grains.)
    """
}

test "people take a reminted penny for a new one" with scenarios {
  output = answers("mint 4\ncoins\nremint 22 all\ncoins\n")
  expect output.contains("""
    y1        1d       4     12.0        8.0      10.0
    The mint melts 2,400 pennies, and strikes 436 pennies of 22 grains.
      (Treasury 1,336d, bullion 8 grains.)
    """)
  expect output.ends_with("""
    old       1d      24     24.0       24.0      24.0
    y1        1d      22     24.0       24.0      24.0
    """)
}

test "a proclamation outlasts a remint" with scenarios {
  expect answers("mint 20\nproclaim y1 1.5\nremint 16\nproclaim old 1.5\n").ends_with("""
    The mint melts 480 pennies, and strikes 600 pennies of 16 grains.
      (Treasury 1,800d, bullion 0 grains.)
    The heralds are hoarse. There's one proclamation a year.
    """)
}

test "a remint leaves older issues alone" with scenarios {
  output = answers(usual_year(18) + "mint 24\nremint 12\nlook\ncoins\n")
  expect output.contains("The mint strikes 100 pennies of 24 grains.")
  expect output.contains("melts 100 pennies, and strikes 200 pennies of 12 grains.")
  expect output.contains("Treasury: 1,433d, as 1,233 y1 (18gr), 200 y2 (12gr).\nBullion: 6 grains.")
  expect output.ends_with("y2        1d      12     20.0       16.0      18.0")
}

test "a slip that's reminted to no coins has no line in the account" with scenarios {
  rest = "next\nfollow y1\ncoins\n"
  mended =
    answers("mint 2\nremint 20 0\n" + rest).cut_text("The account").1 else panic("no account")
  expect answers("mint 20 0\n" + rest).ends_with(mended)
}

test "it's too late to remint once a penny has been paid out, in any way" with scenarios {
  (order, spent) = each(
    ("pay 1", "1 penny"),
    ("pay 1\nmelt all", "1 penny"),
    ("repair 1", "100 pennies"),
    ("build 1", "60 pennies"),
    ("recall old", "2,450 pennies"),
  )

  expect unwrapped(answers("remint 24\n", after: "mint 12\n{order}\n"))
    == "It's too late to recut the dies. You've paid out {spent} of this year's issue, "
      + "and a coin keeps the silver that it was struck with."
}

test "paying in older coins doesn't stand in the way of a remint" with scenarios {
  expect answers("mint 24\nproclaim old 2\npay\nremint 12\n").contains("melts 400 pennies")
}

test "a refused mint points to remint only where that would be obeyed" with scenarios {
  expect answers("mint 24\nmint 12 800\n").contains("remint")
  expect answers(each("mint 24\nmint 12 801\n", "mint 24\npay 1\nmint 12\n"))
    .ends_with("This year's dies are already cut for 24 grains.")
}

test "a number alone names no issue, and nor does y0" with scenarios {
  order = each("melt 0", "melt y0", "melt 0 5", "proclaim 0 2", "recall 0", "follow 0")
  expect answers("{order}\nlook\n") == "{commands.Mistake.issue.advice}\n{answers("look\n")}"
}

test "melt 1 melts nothing, and melt y1 1 melts one penny" with scenarios {
  expect answers("melt all\nmint 18\nmelt 1\nmelt y1 1\nmelt y20\n").ends_with("""
      (Treasury 1,733d, bullion 6 grains.)
    Name an issue as the account does, such as old or y3.
    You melt 1 penny down to 18 grains.
      (Treasury 1,732d, bullion 24 grains.)
    No such issue was ever struck.
    """)
}

// Every year but the last, in pennies of 16 grains.
const debasing_years = usual_year(16).repeat(14)

test "crying down honest pennies doesn't buy a debaser a good name" with scenarios {
  text = unwrapped(answers("melt all\nmint 24\nproclaim y15 0.5\nnext\n", after: debasing_years))
  expect text.contains("Osric the Artful. They give you 30 of 40 for the coin")
  expect text.contains("53 in all.") and text.ends_with("and leave 18.0.")
}

test "a last honest issue helps a debaser, and so does crying down a bad one" with scenarios {
  (orders, left, coin, score) = each(
    ("melt all\nmint 24\nnext\n", "18.8", 31, 54),
    (usual_orders(16) + "proclaim y14 0.5\nnext\n", "17.4", 29, 53),
    (usual_year(16), "16.1", 26, 52),
  )

  text = unwrapped(answers(orders, after: debasing_years))
  expect text.contains("{coin} of 40 for the coin") and text.contains("{score} in all.")
  expect text.ends_with("and leave {left}.")
}

test "halfpennies of 12 grains count as honest money" with scenarios {
  text = unwrapped(answers("melt all\nmint 12\nproclaim y15 0.5\nnext\n", after: debasing_years))
  expect text.contains("31 of 40 for the coin") and text.contains("54 in all.")
  expect text.ends_with("and leave 18.8.")
}

test "a recall counts the coins that were buried in earlier years" with scenarios {
  expect answers("recall old\n", after: usual_year(18) + "mint 12 0\n").starts_with("""
    The mint takes in 1,772 pennies, and gives back 1,772 of this year's. Another
    3,167 pennies can't be found, and the gardens look freshly dug.
      (Treasury 1,233d, bullion 23,670 grains.)
    """)
  expect answers("recall old\n", after: usual_year(18) + "mint 24 0\n").starts_with("""
    The mint takes in 3,353 pennies, and gives back 3,353 of this year's. Another
    1,586 pennies can't be found, and the gardens look freshly dug.
      (Treasury 1,233d, bullion 2,406 grains.)
    """)
  expect answers("recall y1\n", after: usual_year(18) + "mint 24 0\n").starts_with("""
    The mint takes in 225 pennies, and gives back 225 of this year's.
      (Treasury 1,233d, bullion 1,056 grains.)
    """)
}

test "a recall that buries nothing tells of old hoards, and of no digging" with scenarios {
  years = usual_year(20).repeat(5)
  expect answers("recall y4\n", after: years + "mint 20 0\n").starts_with("""
    The mint takes in 623 pennies, and gives back 623 of this year's. Another 52
    pennies can't be found.
      (Treasury 1,337d, bullion 2,404 grains.)
    """)
}

test "a sum may end in .0, .00 or .50, and a halfpenny needs no pence" with scenarios {
  output = answers("pay 2.0\npay 1.50\npay .5\npay 10.00d\nproclaim old 1.50\n")
  owed = output.lines().filter_map(line => line.cut_text("and are owed ").1)
  expect owed == ["898d.", "896d.", "895d.", "885d."]
  expect output.contains("(Treasury 1,327.5d,")
  expect answers("proclaim old .5\n").starts_with("The heralds cry the old penny at 0.5d.")
}

test "other fractions are mistakes, and so is any fraction of a grain or a leak" with scenarios {
  expect answers("pay {each("1.25", "1.05", "1.500", "2.", ".")}\n")
    == commands.Mistake.pence.advice
  expect answers("mint 20.0\n") == commands.Mistake.grains.advice
  expect answers("repair 1.0\n") == commands.Mistake.amount.advice
}

// These orders leave the price of three courses, in coins that won't pay for all three at once.
const awkward_change =
  "mint 21\nproclaim y1 1.5\npay\nrepair\nnext\n" + "mint 7 55\nmelt y1 256\nmelt old 762\n"

test "a build that stops short says to build again" with scenarios {
  expect answers(each("build\n", "build all\n"), after: awkward_change) == """
    The masons lay 2 courses for 129d, making 2. Type build again to lay more.
      (Treasury 65d, bullion 25,682 grains.)
    """
  expect answers("build\n", after: awkward_change + "build\n") == """
    The masons lay 1 course for 65d, making 3.
      (Treasury 0d, bullion 25,682 grains.)
    """
}

test "a build that did all it could, or just what was asked, doesn't say so" with scenarios {
  expect answers("build\n", after: "melt old 750\n") == """
    The masons lay 2 courses for 120d, making 2.
      (Treasury 30d, bullion 27,600 grains.)
    """
  expect answers("build 2\n", after: awkward_change) == """
    The masons lay 2 courses for 129d, making 2.
      (Treasury 65d, bullion 25,682 grains.)
    """
}

test "an order for more than there is gets told how much there is" with scenarios {
  expect answers("mint 24 401\npay 901\nrepair 12\nproclaim old 1\npay\npay\nmelt all\n") == """
    There's only bullion for 400 pennies.
    The soldiers are owed only 900d.
    The roof has only 11 leaks.
    That issue already passes for 1d.
    The soldiers take 900d, and are owed 0d.
      (Treasury 0d, bullion 9,600 grains.)
    The soldiers are paid up.
    The treasury has no such coins to melt.
    """
}

test "a sound roof needs no masons" with scenarios {
  expect answers("repair\n", after: "mint 4 1200\nrepair\n") == "The roof doesn't leak."
}

test "a recall that lacks dies, an older issue or coins to call in says so" with scenarios {
  expect answers("recall old\nmint 12 0\nrecall y1\n") == """
    A recall is paid in this year's pennies, so mint first. To cut the dies alone,
    mint no coins: mint 22 0
    The dies are cut for 12 grains, but nothing is struck.
      (Treasury 900d, bullion 9,600 grains.)
    This year's pennies are what a recall is paid in. Name an older issue.
    """
  expect answers("recall old\n", after: "mint 12 0\nrecall old\n")
    == "Nobody will admit to having any."
}

test "a king is told how much bullion it would take to recall a cried-up coin" with scenarios {
  expect answers("proclaim old 1.5\n", after: "mint 18 0\n").starts_with("""
    The heralds cry the old penny at 1.5d. It still holds 24 grains.
      (Treasury 1,350d, bullion 9,600 grains.)
    """)
  expect answers("recall old\n", after: "mint 18 0\nproclaim old 1.5\n")
    == "To replace those coins, the mint needs another 5,100 grains of bullion."
}

test "? prints just what help does" with scenarios {
  expect answers("?\n") == commands.help_text and answers("help\n") == commands.help_text
}

test "the farmers rise if the merchants are no angrier" with scenarios {
  expect answers("mint 24\npay\nproclaim old 0.5\nnext\n").ends_with("""
    Farmers      100%    106  near revolt
    Merchants    100%    106  near revolt
    Soldiers     100%     73  near revolt

    ===== The reign ends in year 1 =====
    The farmers come with pitchforks, and pelt you out of the realm with your own
    pennies.
    You found 24 grains of silver in a penny, and leave 24.0.
    """)
}

test "the merchants send for the king's cousin if they're the angriest" with scenarios {
  expect answers("mint 6\npay\nrepair\nproclaim old 0.5\nnext\n").ends_with("""
    Farmers      147%    124  near revolt (prices +18)
    Merchants    112%    155  near revolt (prices +70)
    Soldiers     168%     67  angry (prices +35)

    ===== The reign ends in year 1 =====
    The merchants send for your cousin, whose credit is better. You are not
    consulted.
    You found 24 grains of silver in a penny, and leave 17.3.
    """)
}

test "a debaser whose last recall angers the people is Coppernose" with scenarios {
  expect unwrapped(answers("melt all\nmint 12\nrecall y14\nnext\n", after: debasing_years))
    .contains(
      "Osric Coppernose. They give you 23 of 40 for the coin, 12 of 15 for the roof, "
        + "9 of 15 for the peace and 0 of 30 for the cathedral: 44 in all."
    )
}

test "a debaser who neglects only the roof is the Forgiven" with scenarios {
  years = usual_year(16).repeat(12)
  expect unwrapped(answers(years + "melt all\nmint 16\npay\nnext\n".repeat(3))).contains(
    "Osric the Forgiven. They give you 27 of 40 for the coin, 9 of 15 for the roof, "
      + "13 of 15 for the peace and 0 of 30 for the cathedral: 49 in all."
  )
}

test "a king is told how few courses the cathedral lacks, and when it lacks none" with scenarios {
  expect answers("build 3\nbuild\nbuild\n", after: spire_years(14) + usual_orders(18)) == """
    The cathedral lacks only 2 courses.
    The masons lay 2 courses for 148d, making 30. The spire is finished, and with
    it the cathedral.
      (Treasury 718d, bullion 0 grains.)
    The cathedral is finished, and there's nothing more to build.
    """
}
