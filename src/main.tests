// These tests play the real program on a simulated machine.
import server/scenarios { run_command }
import ./helpers { is_readable, unwrapped }

// Returns all that a game prints when these lines are typed.
pub fn play(input: Str, seed: u32 = 29) -> Text {
  var output = ""
  scenarios.run(main, autostart: false, () => {
    run = run_command("--seed {seed}", input: input)
    expect run.exit_code == 0 and run.stderr == ""
    output = run.stdout
  })

  output
}

// Returns just what reign 29 prints for these orders, when they come after some others.
pub fn answers(orders: Str, after: Str = "") -> Text {
  whole = play(after + orders)
  (whole.strip_prefix(play(after)) else panic("the reign went another way")).trim_end()
}

// The figure in one column after a label, on each line that starts with that label.
pub fn figures_shown(output: Str, label: Str, column: Size = 0) -> List<Int> {
  rows = output.lines().filter_map(line => line.strip_prefix(label))
  rows.filter_map(row => (try row.words().get(column)).to_int())
}

pub fn anger_shown(output: Str, estate: Str) -> List<Int> {
  figures_shown(output, estate, column: 1)
}

// A year's account, each time that it was printed.
pub fn accounts_shown(output: Str, year: Int) -> List<Text> {
  pieces = output.split_text("The account for year {year},").list()
  pieces[1..].map(piece => "{piece.cut_text("\n\n").0.trim_end()}")
}

// The king recoins his treasury, pays the soldiers and mends what he can.
pub fn usual_orders(grains: Int) -> Text { "melt all\nmint {grains}\npay\nrepair\n" }

pub fn usual_year(grains: Int) -> Text { usual_orders(grains) + "next\n" }

// First orders that buy a sound roof with one bad issue.
pub const bad_issue = "mint 4 1200\nrepair\npay\n"

pub const building_year = "melt all\nmint 20\nbuild\npay\nrepair\nnext\n"

// The first years of a king who builds in every one.
pub fn building_years(count: Size) -> Text {
  bad_issue + "build\nnext\n" + building_year.repeat(count - 1)
}

// The first years of a king who builds with what's left over, and has a spire after fifteen.
pub fn spire_years(count: Size) -> Text {
  bad_issue + "next\n" + (usual_orders(18) + "build\nnext\n").repeat(count - 1)
}

test "each order is answered with what the crown has left" with scenarios {
  expect play("melt all\nmint 18\n").contains("""
    You melt 900 pennies down to 21,600 grains.
      (Treasury 0d, bullion 31,200 grains.)
    The mint strikes 1,733 pennies of 18 grains.
      (Treasury 1,733d, bullion 6 grains.)
    """)
}

test "mistakes and refusals are explained, and change nothing" with scenarios {
  output = play("mint 30\n\nmelt old 901\nlook\n")
  expect output.contains("A penny holds from 1 to 24 grains")
  expect output.contains("The treasury has only 900 pennies of that issue.")
  expect output.count(court.situation(Realm.new(29))) == 2
}

test "nothing is obeyed after quit" with scenarios {
  expect not play("quit\nmelt all\n").contains("You melt")
}

test "each year ends with an account, and an issue can be followed through them" with scenarios {
  output = play("account\nmint 18\nfollow y1\npay\nnext\nnext\nfollow y1\nfollow y2\n")
  expect output.contains("The first account is drawn up when this year ends.")
  expect output.contains("No account has mentioned that issue yet.")
  expect output.contains("The account for year 2") and output.count("= 240,000.") == 2
  expect output.contains("The travels of the y1 pennies:")
  expect output.contains("No such issue was ever struck.")
}

test "the game stops when the reign does" with scenarios {
  output = play("next\nnext\nmelt all\n")
  expect output.contains("The soldiers mutiny") and not output.contains("You melt")
}

test "a whole reign fits in 80 columns, and the seed replays it" with scenarios {
  years = List.filled_by(15, year => usual_year(20 - (year + 1) / 2))
  input = "help\n" + years.join("coins\nfollow old\n")
  output = play(input, seed: 1)
  expect output.contains("You die in your bed")
  expect is_readable(output)
  expect output == play(input, seed: 1)
}

test "last year's account reads the same after this year's orders" with scenarios {
  output = play("pay\nnext\nmelt all\naccount\n")
  expect output.count("136,896 coin + 12,000 bullion + 91,104 exported") == 2
}

test "an estate with many grievances still fits in 80 columns" with scenarios {
  output = play("mint 12\npay 450\nnext\nmint 12\npay 900\nrecall old\nproclaim y2 0.5\n")
  expect is_readable(output)
}

// The three years before the drought, which leave 20 leaks.
const until_drought =
  "mint 24\npay\nrepair\nnext\nmint 24\npay\nnext\nmint 24\npay\nrepair 2\nnext\n"

test "a roof with 20 leaks keeps through a drought, as the omen says" with scenarios {
  output = play(until_drought + "pay\nnext\n")
  expect output.contains("Year 4 of 15 =====\nDrought. The roof will keep")
  expect figures_shown(output, "Roof:") == [11, 10, 14, 20, 20]
  expect output.contains("Cheats will be found out.\nTreasury: 1,440d")
}

test "a drought leaves what the masons left, and leaks breed again the year after" with scenarios {
  fallen = play(until_drought + "pay\nrepair 1\nnext\npay\nnext\n")
  expect figures_shown(fallen, "Roof:") == [11, 10, 14, 20, 19]
  expect fallen.contains("The reign ends in year 5 =====\nThe roof comes down")

  standing = play(until_drought + "pay\nrepair 2\nnext\npay\nnext\n")
  expect figures_shown(standing, "Roof:") == [11, 10, 14, 20, 18, 24]
}

test "a king survives next at 102 anger, and the introduction and help say why" with scenarios {
  output = play("mint 20\nnext\npay\nproclaim y1 0.5\nnext\nhelp\n")
  expect anger_shown(output, "Soldiers").last_items(2) == [102, 86]
  expect output.contains("Year 3 of 15")
  expect unwrapped(output).count("anger first fades by 15%") == 2
  expect is_readable(output)
}

test "anger that's still 100 or more once it has faded deposes the king" with scenarios {
  output = play("pay\nproclaim old 0.5\nnext\n", seed: 2)
  expect anger_shown(output, "Farmers") == [0, 125, 106]
  expect anger_shown(output, "Merchants") == [0, 125, 106]
  expect anger_shown(output, "Soldiers") == [0, 125, 121]
  expect output.contains("The reign ends in year 1 =====\nThe soldiers mutiny")
}

test "all does as much as can be done, and is refused as the bare order is" with scenarios {
  output = play("mint 20 all\npay all\nrepair all\nmelt old all\nrepair all\n")
  expect output.contains("The mint strikes 480 pennies of 20 grains.")
  expect output.contains("The soldiers take 900d")
  expect output.contains("The masons mend 4 leaks for 400d, leaving 7.")
  expect output.contains("You melt 80 pennies down to 1,920 grains.")
  expect output.ends_with("That takes 100d, which is more than the treasury holds.\n")
  expect output == play("mint 20\npay\nrepair\nmelt old\nrepair\n")
}

test "all in place of grains, an issue or a coin's value changes nothing" with scenarios {
  output = play("mint all\nrecall all\nproclaim old all\nlook\n")
  mistakes: List<commands.Mistake> = [:grains, :issue, :pence]
  advice = mistakes.map(mistake => mistake.advice).join("\n")
  expect output.ends_with("{advice}\n{court.situation(Realm.new(29))}\n")
}

test "neglected work keeps through the drought, and then falls back to the choir" with scenarios {
  output = play(building_years(3) + usual_year(20).repeat(4))
  expect figures_shown(output, "Cathedral:") == [0, 1, 4, 7, 7, 6, 5, 5]
  expect output.count("A course of the cathedral falls") == 2
  expect output.contains("falls, leaving 6.\n\n===== Year 6 ")
  expect output.contains("falls, leaving 5.\n\n===== Year 7 ")
}

test "a course falls even in the last year" with scenarios {
  years = usual_year(20).repeat(12) + building_year + usual_year(20)
  output = play(bad_issue + "next\n" + years)
  expect output.contains("falls, leaving 2.") and output.contains("You die in your bed")
  expect unwrapped(output).contains("and 2 of 30 for the cathedral")
}

test "the plate begins with the choir, and is empty while everyone is angry" with scenarios {
  output = play(building_years(5))
  expect figures_shown(output, "Cathedral:") == [0, 1, 4, 7, 10, 13]
  expect not accounts_shown(output, 2)[0].contains("plate")
  for year in [3, 4] {
    expect accounts_shown(output, year)[0].ends_with("\nNothing came from the plate.")
  }

  expect anger_shown(output, "Merchants")[3..5] == [34, 28]
  expect accounts_shown(output, 5)[0].contains("\nThe plate brought 27d,")
  expect output.cut_text("Year 6 of 15").1?.contains("Treasury: 1,384d") == true
}

test "the shrine brings pilgrims that year, with the king's worst pennies" with scenarios {
  output = play(building_years(6) + "melt all\naccount\n")
  expect output.contains("making 16. The shrine is finished")
  [first, again] = accounts_shown(output, 6) else panic("not printed twice")
  expect first == again and first.contains("The taxes came as 1,313 pennies")
  expect first.ends_with("""
    The plate brought 24d, in coins averaging 20.0 grains.
    The pilgrims brought 100d, in coins averaging 4.0 grains.
    """)

  row = first.lines().first_where(line => line.starts_with("y1 ")) else panic("no line for y1")
  cells = row.words().list()
  expect [2, 6, 7, 10].map(column => cells[column]) == ["13", "267", "113", "54"]
  expect output.cut_text("Year 7 of 15").1?.contains("Treasury: 1,450d") == true
}

test "fourteen honest years with no cathedral score 67" with scenarios {
  years = usual_year(24).repeat(14)
  expect unwrapped(play(bad_issue + "next\n" + years)).contains(
    "Osric the Sterling. They give you 40 of 40 for the coin, 13 of 15 for the roof, "
      + "14 of 15 for the peace and 0 of 30 for the cathedral: 67 in all."
  )
}

test "a thinner penny finishes the spire, and scores 86" with scenarios {
  output = play(spire_years(15))
  last_year = output.cut_text("Year 15 of 15").1 else panic("the king fell")
  expect figures_shown(last_year, "Cathedral:") == [28]
    and last_year.contains("The masons lay 2 courses")
  expect last_year.contains("making 30. The spire is finished")
  expect unwrapped(last_year).contains(
    "Osric the Builder. They give you 30 of 40 for the coin, 13 of 15 for the roof, "
      + "13 of 15 for the peace and 30 of 30 for the cathedral: 86 in all."
  )
  expect is_readable(output)
}

test "a number alone names no issue, and nor does y0" with scenarios {
  order = each("melt 0", "melt y0", "melt 0 5", "proclaim 0 2", "recall 0", "follow 0")
  expect answers("{order}\nlook\n") == "{commands.Mistake.issue.advice}\n{answers("look\n")}"
}

// Every year but the last, in pennies of 16 grains.
const debasing_years = usual_year(16).repeat(14)

test "crying down honest pennies doesn't buy a debaser a good name" with scenarios {
  text = unwrapped(answers("melt all\nmint 24\nproclaim y15 0.5\nnext\n", after: debasing_years))
  expect text.contains("Osric the Artful. They give you 30 of 40 for the coin")
  expect text.contains("53 in all.") and text.ends_with("and leave 18.0.")
}

test "a last honest issue helps a debaser, and so does crying down a bad one" with scenarios {
  (orders, left, coin, score) = each(
    ("melt all\nmint 24\nnext\n", "18.8", 31, 54),
    (usual_orders(16) + "proclaim y14 0.5\nnext\n", "17.4", 29, 53),
    (usual_year(16), "16.1", 26, 52),
  )

  text = unwrapped(answers(orders, after: debasing_years))
  expect text.contains("{coin} of 40 for the coin") and text.contains("{score} in all.")
  expect text.ends_with("and leave {left}.")
}

test "halfpennies of 12 grains count as honest money" with scenarios {
  text = unwrapped(answers("melt all\nmint 12\nproclaim y15 0.5\nnext\n", after: debasing_years))
  expect text.contains("31 of 40 for the coin") and text.contains("54 in all.")
  expect text.ends_with("and leave 18.8.")
}

test "a sum may end in .0, .00 or .50, and a halfpenny needs no pence" with scenarios {
  output = answers("pay 2.0\npay 1.50\npay .5\npay 10.00d\nproclaim old 1.50\n")
  owed = output.lines().filter_map(line => line.cut_text("and are owed ").1)
  expect owed == ["898d.", "896d.", "895d.", "885d."]
  expect output.contains("(Treasury 1,327.5d,")
  expect answers("proclaim old .5\n").starts_with("The heralds cry the old penny at 0.5d.")
}

test "other fractions are mistakes, and so is any fraction of a grain or a leak" with scenarios {
  expect answers("pay {each("1.25", "1.05", "1.500", "2.", ".")}\n")
    == commands.Mistake.pence.advice
  expect answers("mint 20.0\n") == commands.Mistake.grains.advice
  expect answers("repair 1.0\n") == commands.Mistake.amount.advice
}

test "an order for more than there is gets told how much there is" with scenarios {
  expect answers("mint 24 401\npay 901\nrepair 12\nproclaim old 1\npay\npay\nmelt all\n") == """
    There's only bullion for 400 pennies.
    The soldiers are owed only 900d.
    The roof has only 11 leaks.
    That issue already passes for 1d.
    The soldiers take 900d, and are owed 0d.
      (Treasury 0d, bullion 9,600 grains.)
    The soldiers are paid up.
    The treasury has no such coins to melt.
    """
}

test "? prints just what help does" with scenarios {
  expect answers("?\n") == commands.help_text and answers("help\n") == commands.help_text
}

test "the farmers rise if the merchants are no angrier" with scenarios {
  expect answers("mint 24\npay\nproclaim old 0.5\nnext\n").ends_with("""
    Farmers      100%    106  near revolt
    Merchants    100%    106  near revolt
    Soldiers     100%     73  near revolt

    ===== The reign ends in year 1 =====
    The farmers come with pitchforks, and pelt you out of the realm with your own
    pennies.
    You found 24 grains of silver in a penny, and leave 24.0.
    """)
}

test "the merchants send for the king's cousin if they're the angriest" with scenarios {
  expect answers("mint 6\npay\nrepair\nproclaim old 0.5\nnext\n").ends_with("""
    Farmers      147%    124  near revolt (prices +18)
    Merchants    112%    155  near revolt (prices +70)
    Soldiers     168%     67  angry (prices +35)

    ===== The reign ends in year 1 =====
    The merchants send for your cousin, whose credit is better. You are not
    consulted.
    You found 24 grains of silver in a penny, and leave 17.3.
    """)
}

test "a debaser whose last recall angers the people is Coppernose" with scenarios {
  expect unwrapped(answers("melt all\nmint 12\nrecall y14\nnext\n", after: debasing_years))
    .contains(
      "Osric Coppernose. They give you 23 of 40 for the coin, 12 of 15 for the roof, "
        + "9 of 15 for the peace and 0 of 30 for the cathedral: 44 in all."
    )
}

test "a debaser who neglects only the roof is the Forgiven" with scenarios {
  years = usual_year(16).repeat(12)
  expect unwrapped(answers(years + "melt all\nmint 16\npay\nnext\n".repeat(3))).contains(
    "Osric the Forgiven. They give you 27 of 40 for the coin, 9 of 15 for the roof, "
      + "13 of 15 for the peace and 0 of 30 for the cathedral: 49 in all."
  )
}
