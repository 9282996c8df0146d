// These tests play the real program on a simulated machine.
import server/scenarios { run_command }
import ./helpers { is_readable, unwrapped }

// Returns what a game prints when these lines are typed.
fn play(input: Str, seed: u32 = 1) -> Text {
  var output = ""
  scenarios.run(main, autostart: false, () => {
    run = run_command("--seed {seed}", input: input)
    expect run.exit_code == 0 and run.stderr == ""
    output = run.stdout
  })

  output
}

test "each order is answered with what the crown has left" with scenarios {
  expect play("melt all\nmint 18\n").contains("""
    You melt 900 pennies down to 21,600 grains.
      (Treasury 0d, bullion 31,200 grains.)
    The mint strikes 1,733 pennies of 18 grains.
      (Treasury 1,733d, bullion 6 grains.)
    """)
}

test "mistakes and refusals are explained, and change nothing" with scenarios {
  output = play("mint 30\n\nmelt old 901\nlook\n")
  expect output.contains("A penny holds from 1 to 24 grains")
  expect output.contains("The treasury has only 900 pennies of that issue.")
  expect output.count(court.situation(Realm.new(1))) == 2
}

test "nothing is obeyed after quit" with scenarios {
  expect not play("quit\nmelt all\n").contains("You melt")
}

test "each year ends with an account, and an issue can be followed through them" with scenarios {
  output = play("account\nmint 18\nfollow y1\npay\nnext\nnext\nfollow y1\nfollow y2\n")
  expect output.contains("The first account is drawn up when this year ends.")
  expect output.contains("No account has mentioned that issue yet.")
  expect output.contains("The account for year 2") and output.count("= 240,000.") == 2
  expect output.contains("The travels of the y1 pennies:")
  expect output.contains("No such issue was ever struck.")
}

test "the game stops when the reign does" with scenarios {
  output = play("next\nnext\nmelt all\n")
  expect output.contains("The soldiers mutiny") and not output.contains("You melt")
}

test "a coin's proclaimed value, real silver and reputation are three things" with scenarios {
  expect play("mint 16\nproclaim y1 1.5\ncoins\n").contains("""
    Issue  Value  Really  Farmers  Merchants  Soldiers
    old       1d      24     24.0       24.0      24.0
    y1      1.5d      16     24.0       20.0      22.0
    """)
}

test "the treasury shows a coin's value once it's been proclaimed" with scenarios {
  expect play("mint 16\nproclaim y1 1.5\nlook\n")
    .contains("Treasury: 1,800d, as 900 old (24gr), 600 y1 (16gr at 1.5d).")
}

test "a whole reign fits in 80 columns, and the seed replays it" with scenarios {
  years = List.filled_by(15, year => "melt all\nmint {20 - (year + 1) / 2}\npay\nrepair\nnext\n")
  input = "help\n" + years.join("coins\nfollow old\n")
  output = play(input)
  expect output.contains("You die in your bed")
  expect is_readable(output)
  expect output == play(input)
}

test "the people's reaction to a recall is shown at once" with scenarios {
  expect play("mint 12 0\nrecall old\n").contains("35  grumbling (recall +35)")
}

test "last year's account reads the same after this year's orders" with scenarios {
  output = play("pay\nnext\nmelt all\naccount\n")
  expect output.count("136,896 coin + 12,000 bullion + 91,104 exported") == 2
}

test "an estate with many grievances still fits in 80 columns" with scenarios {
  output = play("mint 12\npay 450\nnext\nmint 12\npay 900\nrecall old\nproclaim y2 0.5\n")
  expect is_readable(output)
}

// Plays reign 29 up to its drought in year 4, and then these lines.
fn play_from_drought(input: Str) -> Text {
  opening = "mint 24\npay\nrepair\nnext\nmint 24\npay\nnext\nmint 24\npay\nrepair 2\nnext\n"
  play(opening + input, seed: 29)
}

// The leaks that each year began with.
fn leaks_shown(output: Str) -> List<Int> {
  output.lines().filter_map(line => (try line.strip_prefix("Roof: ")).cut(' ').0.to_int())
}

test "a roof with 20 leaks keeps through a drought, as the omen says" with scenarios {
  output = play_from_drought("pay\nnext\n")
  expect output.contains("Year 4 of 15 =====\nDrought. The roof will keep")
  expect leaks_shown(output) == [11, 10, 14, 20, 20]
  expect output.contains("Cheats will be found out.\nTreasury: 1,440d")
}

test "a drought leaves what the masons left, and leaks breed again the year after" with scenarios {
  fallen = play_from_drought("pay\nrepair 1\nnext\npay\nnext\n")
  expect leaks_shown(fallen) == [11, 10, 14, 20, 19]
  expect fallen.contains("The reign ends in year 5 =====\nThe roof comes down")

  standing = play_from_drought("pay\nrepair 2\nnext\npay\nnext\n")
  expect leaks_shown(standing) == [11, 10, 14, 20, 18, 24]
}

// An estate's anger, each time that it was shown.
fn anger_shown(output: Str, title: Str) -> List<Int> {
  output.lines().filter_map(line => (try (try line.strip_prefix(title)).words().get(1)).to_int())
}

test "a king survives next at 102 anger, and the introduction and help say why" with scenarios {
  output = play("mint 20\nnext\npay\nproclaim y1 0.5\nnext\nhelp\n", seed: 29)
  expect anger_shown(output, "Soldiers").last_items(2) == [102, 86]
  expect output.contains("Year 3 of 15")
  expect unwrapped(output).count("anger first fades by 15%") == 2
  expect is_readable(output)
}

test "anger that's still 100 or more once it has faded deposes the king" with scenarios {
  output = play("pay\nproclaim old 0.5\nnext\n", seed: 2)
  expect anger_shown(output, "Farmers") == [0, 125, 106]
  expect anger_shown(output, "Merchants") == [0, 125, 106]
  expect anger_shown(output, "Soldiers") == [0, 125, 121]
  expect output.contains("The reign ends in year 1 =====\nThe soldiers mutiny")
}

test "all does as much as can be done, and is refused as the bare order is" with scenarios {
  output = play("mint 20 all\npay all\nrepair all\nmelt old all\nrepair all\n")
  expect output.contains("The mint strikes 480 pennies of 20 grains.")
  expect output.contains("The soldiers take 900d")
  expect output.contains("The masons mend 4 leaks for 400d, leaving 7.")
  expect output.contains("You melt 80 pennies down to 1,920 grains.")
  expect output.ends_with("That takes 100d, which is more than the treasury holds.\n")
  expect output == play("mint 20\npay\nrepair\nmelt old\nrepair\n")
}

test "all in place of grains, an issue or a coin's value changes nothing" with scenarios {
  output = play("mint all\nrecall all\nproclaim old all\nlook\n")
  mistakes: List<commands.Mistake> = [:grains, :issue, :pence]
  advice = mistakes.map(mistake => mistake.advice).join("\n")
  expect output.ends_with("{advice}\n{court.situation(Realm.new(1))}\n")
}

// What reign 29 answers to some orders in its first year.
fn answers(input: Str) -> Text {
  after_opening = play(input, seed: 29).cut_text("next ends the year)\n").1
  (after_opening else panic("no opening")).trim_end()
}

test "three courses may be laid in a year, over all its orders" with scenarios {
  expect answers("build 4\nbuild 0\nbuild 2\nbuild 2\nbuild all\nbuild\n") == """
    The masons can lay only 3 more courses this year.
    An order to build is for at least one course.
    The masons lay 2 courses for 120d, making 2.
      (Treasury 780d, bullion 9,600 grains.)
    The masons can lay only 1 more course this year.
    The masons lay 1 course for 60d, making 3.
      (Treasury 720d, bullion 9,600 grains.)
    The masons have laid their 3 courses for this year.
    """
}

test "a short treasury builds what it can" with scenarios {
  expect answers("pay 790\nbuild 2\nbuild\nbuild\n").ends_with("""
      (Treasury 110d, bullion 9,600 grains.)
    That takes 120d, which is more than the treasury holds.
    The masons lay 1 course for 60d, making 1.
      (Treasury 50d, bullion 9,600 grains.)
    That takes 60d, which is more than the treasury holds.
    """)
}

test "neither estate gives change for a course" with scenarios {
  expect answers("proclaim old 1.5\nbuild 1\n").ends_with("""
    The masons lay 1 course for 61.5d, making 1.
      (Treasury 1,288.5d, bullion 9,600 grains.)
    """)
}

test "a course is refused whole if paying the farmers leaves the merchants short" with scenarios {
  orders = "proclaim old 1.5\nmelt old 860\n"
  refusal = "The farmers give no change, so the merchants would get only 39d of their 40d.\n"
  output = answers(orders + "build\nlook\nnext\n")
  expect output.contains("(Treasury 60d, bullion 30,240 grains.)\n{refusal}")
  expect output.replace(refusal, "") == answers(orders + "look\nnext\n")
}

// Years of reign 29, which one bad issue starts off with a sound roof.
const bad_issue = "mint 4 1200\nrepair\npay\n"
const building_year = "melt all\nmint 20\nbuild\npay\nrepair\nnext\n"
const idle_year = "melt all\nmint 20\npay\nrepair\nnext\n"

// Builds in each of the first years of that reign, and then plays these lines.
fn play_builder(years: Size, input: Str = "") -> Text {
  play(bad_issue + "build\nnext\n" + building_year.repeat(years - 1) + input, seed: 29)
}

// The courses that each year began with.
fn courses_shown(output: Str) -> List<Int> {
  output.lines().filter_map(line => (try line.strip_prefix("Cathedral: ")).cut(' ').0.to_int())
}

test "neglected work keeps through the drought, and then falls back to the choir" with scenarios {
  output = play_builder(3, idle_year.repeat(4))
  expect courses_shown(output) == [0, 1, 4, 7, 7, 6, 5, 5]
  expect output.count("A course of the cathedral falls") == 2
  expect output.contains("falls, leaving 6.\n\n===== Year 6 ")
  expect output.contains("falls, leaving 5.\n\n===== Year 7 ")
}

test "a course falls even in the last year" with scenarios {
  output = play(bad_issue + "next\n" + idle_year.repeat(12) + building_year + idle_year, seed: 29)
  expect output.contains("falls, leaving 2.") and output.contains("You die in your bed")
  expect unwrapped(output).contains("and 2 of 30 for the cathedral")
}

// A year's account, each time that it was printed.
fn accounts_shown(output: Str, year: Int) -> List<Text> {
  pieces = output.split_text("The account for year {year},").list()
  pieces[1..].map(piece => "{piece.cut_text("\n\n").0.trim_end()}")
}

test "the plate begins with the choir, and is empty while everyone is angry" with scenarios {
  output = play_builder(5)
  expect courses_shown(output) == [0, 1, 4, 7, 10, 13]
  expect not accounts_shown(output, 2)[0].contains("plate")
  for year in [3, 4] {
    expect accounts_shown(output, year)[0].ends_with("\nNothing came from the plate.")
  }

  expect anger_shown(output, "Merchants")[3..5] == [34, 28]
  expect accounts_shown(output, 5)[0].contains("\nThe plate brought 27d,")
  expect output.cut_text("Year 6 of 15").1?.contains("Treasury: 1,384d") == true
}

test "the shrine brings pilgrims that year, with the king's worst pennies" with scenarios {
  output = play_builder(6, "melt all\naccount\n")
  expect output.contains("making 16. The shrine is finished")
  [first, again] = accounts_shown(output, 6) else panic("not printed twice")
  expect first == again and first.contains("The taxes came as 1,313 pennies")
  expect first.ends_with("""
    The plate brought 24d, in coins averaging 20.0 grains.
    The pilgrims brought 100d, in coins averaging 4.0 grains.
    """)

  row = first.lines().first_where(line => line.starts_with("y1 ")) else panic("no line for y1")
  cells = row.words().list()
  expect [2, 6, 7, 10].map(column => cells[column]) == ["13", "267", "113", "54"]
  expect output.cut_text("Year 7 of 15").1?.contains("Treasury: 1,450d") == true
}

test "fourteen honest years with no cathedral score 67" with scenarios {
  years = "melt all\nmint 24\npay\nrepair\nnext\n".repeat(14)
  expect unwrapped(play(bad_issue + "next\n" + years, seed: 29)).contains(
    "Osric the Sterling. They give you 40 of 40 for the coin, 13 of 15 for the roof, "
      + "14 of 15 for the peace and 0 of 30 for the cathedral: 67 in all."
  )
}

test "a thinner penny finishes the spire, and scores 86" with scenarios {
  years = "melt all\nmint 18\npay\nrepair\nbuild\nnext\n".repeat(14)
  output = play(bad_issue + "next\n" + years, seed: 29)
  last_year = output.cut_text("Year 15 of 15").1 else panic("the king fell")
  expect courses_shown(last_year) == [28] and last_year.contains("The masons lay 2 courses")
  expect last_year.contains("making 30. The spire is finished")
  expect unwrapped(last_year).contains(
    "Osric the Builder. They give you 30 of 40 for the coin, 13 of 15 for the roof, "
      + "13 of 15 for the peace and 30 of 30 for the cathedral: 86 in all."
  )
  expect is_readable(output)
}

test "a slip at the mint is put right, and leaves no mark on the account" with scenarios {
  output = answers("melt all\nmint 2\nmint 18\nremint 18\npay\nrepair\nnext\nremint 20\n")
  expect output.contains("""
    The mint strikes 15,600 pennies of 2 grains.
      (Treasury 15,600d, bullion 0 grains.)
    This year's dies are already cut for 2 grains. To melt this year's pennies and
    start afresh, type remint in place of mint.
    The mint melts 15,600 pennies, and strikes 1,733 pennies of 18 grains.
      (Treasury 1,733d, bullion 6 grains.)
    """)
  expect output.contains("""
    old      -900       .    1394    .     561   600      .   3545   1394     961
    y1       1733    1200       .    .     275     .   1233    225      .     275
    Silver in grains: 144,780 coin + 2,406 bullion + 92,814 exported = 240,000.
    """)
  expect output.ends_with("No dies have been cut this year, so there's nothing to remint.")
}

test "a remint needs dies that are cut for other silver" with scenarios {
  expect answers("remint 20\nmint 20\nremint 20\n") == """
    No dies have been cut this year, so there's nothing to remint.
    The mint strikes 480 pennies of 20 grains.
      (Treasury 1,380d, bullion 0 grains.)
    This year's dies are already cut for 20 grains.
    """

  mistakes: List<commands.Mistake> = [:grains, :grains, :grains, :amount]
  expect answers("mint 20\nremint\nremint 0\nremint 25\nremint 18 many\n")
    .ends_with(mistakes.map(mistake => mistake.advice).join("\n"))
}

test "a remint counts the silver that it melts, and later orders use its dies" with scenarios {
  expect answers("mint 24\nremint 12 801\nremint 12 500\nmint 24\nmint 12\nremint 16 0\n") == """
    The mint strikes 400 pennies of 24 grains.
      (Treasury 1,300d, bullion 0 grains.)
    Even with this year's issue melted, there's silver for only 800 pennies.
    The mint melts 400 pennies, and strikes 500 pennies of 12 grains.
      (Treasury 1,400d, bullion 3,600 grains.)
    This year's dies are already cut for 12 grains. To melt this year's pennies
    and start afresh, type remint in place of mint.
    The mint strikes 300 pennies of 12 grains.
      (Treasury 1,700d, bullion 0 grains.)
    The mint melts 800 pennies, and strikes none. The dies are cut for 16 grains.
      (Treasury 900d, bullion 9,600 grains.)
    """
}

test "people take a reminted penny for a new one" with scenarios {
  output = answers("mint 4\ncoins\nremint 22 all\ncoins\n")
  expect output.contains("""
    y1        1d       4     12.0        8.0      10.0
    The mint melts 2,400 pennies, and strikes 436 pennies of 22 grains.
      (Treasury 1,336d, bullion 8 grains.)
    """)
  expect output.ends_with("""
    old       1d      24     24.0       24.0      24.0
    y1        1d      22     24.0       24.0      24.0
    """)
}

test "a proclamation outlasts a remint" with scenarios {
  expect answers("mint 20\nproclaim y1 1.5\nremint 16\nproclaim old 1.5\n").ends_with("""
    The mint melts 480 pennies, and strikes 600 pennies of 16 grains.
      (Treasury 1,800d, bullion 0 grains.)
    The heralds are hoarse. There's one proclamation a year.
    """)
}

test "a remint leaves older issues alone" with scenarios {
  output = answers("melt all\nmint 18\npay\nrepair\nnext\nmint 24\nremint 12\nlook\ncoins\n")
  expect output.contains("The mint strikes 100 pennies of 24 grains.")
  expect output.contains("melts 100 pennies, and strikes 200 pennies of 12 grains.")
  expect output.contains("Treasury: 1,433d, as 1,233 y1 (18gr), 200 y2 (12gr).\nBullion: 6 grains.")
  expect output.ends_with("y2        1d      12     20.0       16.0      18.0")
}

test "a slip that's reminted to no coins has no line in the account" with scenarios {
  rest = "next\nfollow y1\ncoins\n"
  mended =
    answers("mint 2\nremint 20 0\n" + rest).cut_text("The account").1 else panic("no account")
  expect answers("mint 20 0\n" + rest).ends_with(mended)
}

test "it's too late to remint once a penny has been paid out, in any way" with scenarios {
  (order, spent) = each(
    ("pay 1", "1 penny"),
    ("pay 1\nmelt all", "1 penny"),
    ("repair 1", "100 pennies"),
    ("build 1", "60 pennies"),
    ("recall old", "2,450 pennies"),
  )

  before = answers("mint 12\n{order}\n")
  output = unwrapped(answers("mint 12\n{order}\nremint 24\n").trim_prefix(before))
  expect output
    == "It's too late to recut the dies. You've paid out {spent} of this year's issue, "
      + "and a coin keeps the silver that it was struck with."
}

test "paying in older coins doesn't stand in the way of a remint" with scenarios {
  expect answers("mint 24\nproclaim old 2\npay\nremint 12\n").contains("melts 400 pennies")
}

test "a refused mint points to remint only where that would be obeyed" with scenarios {
  expect answers("mint 24\nmint 12 800\n").contains("remint")
  expect answers(each("mint 24\nmint 12 801\n", "mint 24\npay 1\nmint 12\n"))
    .ends_with("This year's dies are already cut for 24 grains.")
}

test "a number alone names no issue, and nor does y0" with scenarios {
  order = each("melt 0", "melt y0", "melt 0 5", "proclaim 0 2", "recall 0", "follow 0")
  expect answers("{order}\nlook\n") == "{commands.Mistake.issue.advice}\n{answers("look\n")}"
}

test "melt 1 melts nothing, and melt y1 1 melts one penny" with scenarios {
  expect answers("melt all\nmint 18\nmelt 1\nmelt y1 1\nmelt y20\n").ends_with("""
      (Treasury 1,733d, bullion 6 grains.)
    Name an issue as the account does, such as old or y3.
    You melt 1 penny down to 18 grains.
      (Treasury 1,732d, bullion 24 grains.)
    No such issue was ever struck.
    """)
}

// How history judges fourteen years of 16-grain pennies, and a last year of these orders.
fn debasers_epitaph(orders: Str) -> Text {
  years = "melt all\nmint 16\npay\nrepair\nnext\n".repeat(14)
  ending = answers("{years}melt all\n{orders}\nnext\n").cut_text("You die in your bed").1
  unwrapped(ending else panic("the king fell"))
}

test "crying down honest pennies doesn't buy a debaser a good name" with scenarios {
  text = debasers_epitaph("mint 24\nproclaim y15 0.5")
  expect text.contains("Osric the Artful. They give you 30 of 40 for the coin")
  expect text.contains("53 in all.") and text.ends_with("and leave 18.0.")
}

test "a last honest issue helps a debaser, and so does crying down a bad one" with scenarios {
  (orders, left, coin, score) = each(
    ("mint 24", "18.8", 31, 54),
    ("mint 16\npay\nrepair\nproclaim y14 0.5", "17.4", 29, 53),
    ("mint 16\npay\nrepair", "16.1", 26, 52),
  )

  text = debasers_epitaph(orders)
  expect text.contains("{coin} of 40 for the coin") and text.contains("{score} in all.")
  expect text.ends_with("and leave {left}.")
}

test "halfpennies of 12 grains count as honest money" with scenarios {
  text = debasers_epitaph("mint 12\nproclaim y15 0.5")
  expect text.contains("31 of 40 for the coin") and text.contains("54 in all.")
  expect text.ends_with("and leave 18.8.")
}

// What reign 29 answers to the last of these orders, as far as the treasury, on one line.
fn last_answer(earlier: Str, order: Str) -> Text {
  reply = answers("{earlier}{order}\n").trim_prefix(answers(earlier))
  unwrapped(reply.cut_text("(Treasury").0)
}

test "a recall counts the coins that were buried in earlier years" with scenarios {
  first_year = "melt all\nmint 18\npay\nrepair\nnext\n"
  expect last_answer(first_year + "mint 12 0\n", "recall old")
    == "The mint takes in 1,772 pennies, and gives back 1,772 of this year's. "
      + "Another 3,167 pennies can't be found, and the gardens look freshly dug."
  expect last_answer(first_year + "mint 24 0\n", "recall old")
    == "The mint takes in 3,353 pennies, and gives back 3,353 of this year's. "
      + "Another 1,586 pennies can't be found, and the gardens look freshly dug."
  expect last_answer(first_year + "mint 24 0\n", "recall y1")
    == "The mint takes in 225 pennies, and gives back 225 of this year's."
}

test "a recall that buries nothing tells of old hoards, and of no digging" with scenarios {
  years = "melt all\nmint 20\npay\nrepair\nnext\n".repeat(5)
  expect last_answer(years + "mint 20 0\n", "recall y4")
    == "The mint takes in 623 pennies, and gives back 623 of this year's. "
      + "Another 52 pennies can't be found."
}

test "a sum may end in .0, .00 or .50, and a halfpenny needs no pence" with scenarios {
  output = answers("pay 2.0\npay 1.50\npay .5\npay 10.00d\nproclaim old 1.50\n")
  owed = output.lines().filter_map(line => line.cut_text("and are owed ").1)
  expect owed == ["898d.", "896d.", "895d.", "885d."]
  expect output.contains("(Treasury 1,327.5d,")
  expect answers("proclaim old .5\n").starts_with("The heralds cry the old penny at 0.5d.")
}

test "other fractions are mistakes, and so is any fraction of a grain or a leak" with scenarios {
  expect answers("pay {each("1.25", "1.05", "1.500", "2.", ".")}\n")
    == commands.Mistake.pence.advice
  expect answers("mint 20.0\n") == commands.Mistake.grains.advice
  expect answers("repair 1.0\n") == commands.Mistake.amount.advice
}

// These orders leave the price of three courses, in coins that won't pay for all three at once.
const awkward_change =
  "mint 21\nproclaim y1 1.5\npay\nrepair\nnext\n" + "mint 7 55\nmelt y1 256\nmelt old 762\n"

test "a build that stops short says to build again" with scenarios {
  expect last_answer(awkward_change, each("build", "build all"))
    == "The masons lay 2 courses for 129d, making 2. Type build again to lay more."
  expect last_answer(awkward_change + "build\n", "build")
    == "The masons lay 1 course for 65d, making 3."
}

test "a build that did all it could, or just what was asked, doesn't say so" with scenarios {
  expect last_answer("melt old 750\n", "build") == "The masons lay 2 courses for 120d, making 2."
  expect last_answer(awkward_change, "build 2") == "The masons lay 2 courses for 129d, making 2."
}

test "an order for more than there is gets told how much there is" with scenarios {
  expect answers("mint 24 401\npay 901\nrepair 12\nproclaim old 1\npay\npay\nmelt all\n") == """
    There's only bullion for 400 pennies.
    The soldiers are owed only 900d.
    The roof has only 11 leaks.
    That issue already passes for 1d.
    The soldiers take 900d, and are owed 0d.
      (Treasury 0d, bullion 9,600 grains.)
    The soldiers are paid up.
    The treasury has no such coins to melt.
    """
}

test "a sound roof needs no masons" with scenarios {
  expect last_answer("mint 4 1200\nrepair\n", "repair") == "The roof doesn't leak."
}

test "a king is told what a recall needs: dies, an older issue and coins to call in"
    with scenarios {
  expect answers("recall old\nmint 12 0\nrecall y1\n") == """
    A recall is paid in this year's pennies, so mint first. To cut the dies alone,
    mint no coins: mint 22 0
    The dies are cut for 12 grains, but nothing is struck.
      (Treasury 900d, bullion 9,600 grains.)
    This year's pennies are what a recall is paid in. Name an older issue.
    """
  expect last_answer("mint 12 0\nrecall old\n", "recall old") == "Nobody will admit to having any."
}

test "a king is told how much bullion it would take to recall a cried-up coin" with scenarios {
  expect last_answer("mint 18 0\n", "proclaim old 1.5")
    == "The heralds cry the old penny at 1.5d. It still holds 24 grains."
  expect last_answer("mint 18 0\nproclaim old 1.5\n", "recall old")
    == "To replace those coins, the mint needs another 5,100 grains of bullion."
}

test "? prints just what help does" with scenarios {
  expect answers("?\n") == commands.help_text and answers("help\n") == commands.help_text
}

test "the farmers rise if the merchants are no angrier" with scenarios {
  expect answers("mint 24\npay\nproclaim old 0.5\nnext\n").ends_with("""
    Farmers      100%    106  near revolt
    Merchants    100%    106  near revolt
    Soldiers     100%     73  near revolt

    ===== The reign ends in year 1 =====
    The farmers come with pitchforks, and pelt you out of the realm with your own
    pennies.
    You found 24 grains of silver in a penny, and leave 24.0.
    """)
}

test "the merchants send for the king's cousin if they're the angriest" with scenarios {
  expect answers("mint 6\npay\nrepair\nproclaim old 0.5\nnext\n").ends_with("""
    Farmers      147%    124  near revolt (prices +18)
    Merchants    112%    155  near revolt (prices +70)
    Soldiers     168%     67  angry (prices +35)

    ===== The reign ends in year 1 =====
    The merchants send for your cousin, whose credit is better. You are not
    consulted.
    You found 24 grains of silver in a penny, and leave 17.3.
    """)
}

test "a debaser whose last recall angers the people is Coppernose" with scenarios {
  expect debasers_epitaph("mint 12\nrecall y14").contains(
    "Osric Coppernose. They give you 23 of 40 for the coin, 12 of 15 for the roof, "
      + "9 of 15 for the peace and 0 of 30 for the cathedral: 44 in all."
  )
}

test "a debaser who neglects only the roof is the Forgiven" with scenarios {
  years = "melt all\nmint 16\npay\nrepair\nnext\n".repeat(12)
  expect unwrapped(answers(years + "melt all\nmint 16\npay\nnext\n".repeat(3))).contains(
    "Osric the Forgiven. They give you 27 of 40 for the coin, 9 of 15 for the roof, "
      + "13 of 15 for the peace and 0 of 30 for the cathedral: 49 in all."
  )
}

test "a king is told how few courses the cathedral lacks, and when it lacks none" with scenarios {
  years = "melt all\nmint 18\npay\nrepair\nbuild\nnext\n".repeat(13)
  last_year = "melt all\nmint 18\npay\nrepair\nbuild 3\nbuild\nbuild\n"
  expect answers(bad_issue + "next\n" + years + last_year).ends_with("""
    The cathedral lacks only 2 courses.
    The masons lay 2 courses for 148d, making 30. The spire is finished, and with
    it the cathedral.
      (Treasury 718d, bullion 0 grains.)
    The cathedral is finished, and there's nothing more to build.
    """)
}
