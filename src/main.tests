// Plays the real program on a simulated machine. The helpers come first, and any file of tests may
// import them. The tests here are of main's own loop, and the rest are beside their subjects.
import server/scenarios { run_command }
import ./helpers { is_readable }

// Returns all that a game prints when these lines are typed.
pub fn play(input: Str, seed: u32 = 29) -> Text {
  var output = ""
  scenarios.run(main, autostart: false, () => {
    run = run_command("--seed {seed}", input: input)
    expect run.exit_code == 0 and run.stderr == ""
    output = run.stdout
  })

  output
}

// Returns just what reign 29 prints for these orders, when they come after some others.
pub fn answers(orders: Str, after: Str = "") -> Text {
  whole = play(after + orders)
  (whole.strip_prefix(play(after)) else panic("the reign went another way")).trim_end()
}

// The figure in one column after a label, on each line that starts with that label.
pub fn figures_shown(output: Str, label: Str, column: Size = 0) -> List<Int> {
  rows = output.lines().filter_map(line => line.strip_prefix(label))
  rows.filter_map(row => (try row.words().get(column)).to_int())
}

pub fn anger_shown(output: Str, estate: Str) -> List<Int> {
  figures_shown(output, estate, column: 1)
}

// The king recoins his treasury, pays the soldiers and mends what he can.
pub fn usual_orders(grains: Int) -> Text { "melt all\nmint {grains}\npay\nrepair\n" }

pub fn usual_year(grains: Int) -> Text { usual_orders(grains) + "next\n" }

// First orders that buy a sound roof with one bad issue.
pub const bad_issue = "mint 4 1200\nrepair\npay\n"

pub const building_year = "melt all\nmint 20\nbuild\npay\nrepair\nnext\n"

// The first years of a king who builds in every one.
pub fn building_years(count: Size) -> Text {
  bad_issue + "build\nnext\n" + building_year.repeat(count - 1)
}

// The first years of a king who builds with what's left over, and has a spire after fifteen.
pub fn spire_years(count: Size) -> Text {
  bad_issue + "next\n" + (usual_orders(18) + "build\nnext\n").repeat(count - 1)
}

test "each order is answered with what the crown has left" with scenarios {
  expect play("melt all\nmint 18\n").contains("""
    You melt 900 pennies down to 21,600 grains.
      (Treasury 0d, bullion 31,200 grains.)
    The mint strikes 1,733 pennies of 18 grains.
      (Treasury 1,733d, bullion 6 grains.)
    """)
}

test "mistakes and refusals are explained, and change nothing" with scenarios {
  output = play("mint 30\n\nmelt old 901\nlook\n")
  expect output.contains("A penny holds from 1 to 24 grains")
  expect output.contains("The treasury has only 900 pennies of that issue.")
  expect output.count(court.situation(Realm.new(29))) == 2
}

test "nothing is obeyed after quit" with scenarios {
  expect not play("quit\nmelt all\n").contains("You melt")
}

test "the game stops when the reign does" with scenarios {
  output = play("next\nnext\nmelt all\n")
  expect output.contains("The soldiers mutiny") and not output.contains("You melt")
}

test "a whole reign fits in 80 columns, and the seed replays it" with scenarios {
  years = List.filled_by(15, year => usual_year(20 - (year + 1) / 2))
  input = "help\n" + years.join("coins\nfollow old\n")
  output = play(input, seed: 1)
  expect output.contains("You die in your bed")
  expect is_readable(output)
  expect output == play(input, seed: 1)
}
