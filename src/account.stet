// The annual account, which follows each issue into hoards, abroad and home again.
part proofs/account

import unicode
import ./coinage { Coinage, Grains, Issue, Region, Step, brought_forward }
import ./estates { Estate }
import ./wording { issue_name, paragraph, pennies, tenths }

// Where an issue's coins lay at the end of a year, and how many moved during it.
pub data Line {
  year: Size,
  issue_year: Size,
  grains: Grains,
  treasury: Int,
  purses: Int,
  hoards: Int,
  abroad: Int,
  struck: Int,
  melted: Int,
  buried: Int,
  dug_up: Int,
  sailed: Int,
  came_home: Int,
  taxes: Int,
}

spec fn Line.within(self, region: Region) -> Int {
  match region {
    :anywhere => @treasury + @purses + @hoards + @abroad
    :hoards => @hoards
    :abroad => @abroad
  }
}

spec fn Line.net_flow(self, region: Region) -> Int {
  match region {
    :anywhere => @struck - @melted
    :hoards => @buried - @dug_up
    :abroad => @sailed - @came_home
  }
}

// The coins of one year's issue that some lines show entering a region, less those shown leaving.
spec fn shown(lines: [Line], issue_year: Int, region: Region) -> Int {
  lines.sum(line => if line.issue_year == issue_year { line.net_flow(region) } else { 0 })
}

// The coins of one year's issue that really are in a region.
spec fn stock(issues: [Issue], issue_year: Int, region: Region) -> Int {
  issues.sum(issue => if issue.year == issue_year { issue.within(region) } else { 0 })
}

// Whether each line's counts are the opening ones, plus the movements that are shown up to there.
spec fn each_line_adds_up(lines: [Line], opening: [Issue]) -> Bool {
  every at in 0..lines.size, region: Region {
    line = lines[at]
    line.within(region)
      == stock(opening, line.issue_year, region)
        + shown(lines[..at], line.issue_year, region)
        + line.net_flow(region)
  }
}

// Whether the lines are a full account of how the coins got from `opening` to `closing`. That
// covers an issue that has no line, too.
pub spec fn adds_up(lines: [Line], opening: [Issue], closing: [Issue]) -> Bool {
  opaque
  each_line_adds_up(lines, opening) and every year: Size, region: Region {
    stock(closing, year, region) == stock(opening, year, region) + shown(lines, year, region)
  }
}

fn line_for(money: Coinage, year: Size, id: Size) -> Line {
  require id < money.issues.size
  claim result.year == year and result.issue_year == money.issues[id].year
  claim result.treasury == money.issues[id].at(:treasury)
    and result.struck >= 0
    and result.melted >= 0
  claim every region: Region {
    result.within(region) == money.issues[id].within(region)
      and result.net_flow(region) == coinage.net_flow(money.journal, id, region)
  }

  issue = money.issues[id]
  Line {
    year,
    issue_year: issue.year,
    grains: issue.grains,
    treasury: issue.at(:treasury),
    purses: Estate.all.sum(estate => issue.at(:purse(estate))),
    hoards: Estate.all.sum(estate => issue.at(:hoard(estate))),
    abroad: issue.at(:abroad),
    struck: tally(money, id, step => step is :struck),
    melted: tally(money, id, step => step is :melted),
    buried: tally(money, id, step => step is :moved(_, :hoard(_), _)),
    dug_up: tally(money, id, step => step is :moved(:hoard(_), _, _)),
    sailed: tally(money, id, step => step is :moved(_, :abroad, _)),
    came_home: tally(money, id, step => step is :moved(:abroad, _, _)),
    taxes: tally(money, id, step => step is :moved(_, _, :tax)),
  }
}

fn tally(money: Coinage, id: Size, counts: fn(Step) -> Bool) -> Int {
  money.journal.sum(entry => if entry.issue == id and counts(entry.step) { entry.coins } else { 0 })
}

// Returns a line for each issue that had any coins during the year that the journal covers.
pub fn draw_up(money: Coinage, year: Size) -> List<Line> {
  claim adds_up(result, money.opening, money.issues)
  claim every line in result { line.year == year }

  var lines = List<Line>()
  for id in 0..money.issues.size {
    // Each lemma in this loop extends this by one issue. They're in proofs/account.stet.
    invariant is_drawn_up_to(lines, money, id)

    line = line_for(money, year, id)
    if line.treasury + line.purses + line.hoards + line.abroad + line.melted > 0 {
      proof line_is_added(lines, money, id, line)
      lines.push(line)
    } else {
      proof issue_is_skipped(lines, money, id)
    }
  }

  proof all_are_drawn_up(lines, money)
  lines
}

// One year's lines, with a row for each issue.
pub fn by_issue(lines: [Line]) -> Text {
  tabulate("Issue", lines, line => issue_name(line.issue_year))
}

// One issue's lines, with a row for each year.
pub fn by_year(lines: [Line]) -> Text { tabulate("Year", lines, line => "{line.year}") }

// The numbers have no commas, so that the table fits in 80 columns.
fn tabulate(heading: Str, lines: [Line], label: fn(Line) -> Text) -> Text {
  var rows: List<List<Text>> = [
    ["", "Net", "Paid", "", "Dug", "", "Came", "In", "In", "In", "Now"],
    [
      heading,
      "struck",
      "as tax",
      "Buried",
      "up",
      "Sailed",
      "home",
      "chest",
      "purse",
      "hoard",
      "abroad",
    ],
  ]

  for line in lines {
    moved = [
      line.struck - line.melted,
      line.taxes,
      line.buried,
      line.dug_up,
      line.sailed,
      line.came_home,
    ]
    lying = [line.treasury, line.purses, line.hoards, line.abroad]
    rows.push([label(line)] + moved.map(cell) + lying.map(cell))
  }

  unicode.format_table(rows, [unicode.Align.left] + List.filled(10, unicode.Align.right)).trim_end()
}

fn cell(coins: Int) -> Text {
  if coins == 0 { "." } else { "{coins}" }
}

// The average silver in some of the coins that the lines count, or none if there are none.
fn average_grains(lines: [Line], count: fn(Line) -> Int) -> Text? {
  coins = lines.sum(count)
  if coins == 0 {
    none
  } else {
    tenths(10 * lines.sum(line => count(line) * line.grains) / coins)
  }
}

// The moral of one year's lines: what the crown was given, and what was kept from it.
pub fn remarks(lines: [Line]) -> Text {
  var text = if average_grains(lines, line => line.taxes) is some(grains) {
    "The taxes came as {pennies(lines.sum(line => line.taxes))}, averaging {grains} grains."
  } else {
    "No taxes came in."
  }

  if average_grains(lines, line => line.hoards) is some(grains) {
    text += " Under the floorboards: {pennies(lines.sum(line => line.hoards))}, averaging {grains}."
  }

  paragraph(text)
}

pub type Source = plate | pilgrims

// What one offering brought in a year. `halfpence` is at that year's proclaimed values.
pub data Offering { source: Source, halfpence: Int, coins: Int, grains: Int }

// Counts the coins that have reached the treasury between two moments.
pub fn count_offering(source: Source, before: [Issue], after: [Issue]) -> Offering {
  Offering {
    source,
    halfpence: treasury_gain(before, after, issue => issue.face),
    coins: treasury_gain(before, after, _ => 1),
    grains: treasury_gain(before, after, issue => issue.grains),
  }
}

fn treasury_gain(before: [Issue], after: [Issue], per_coin: fn(Issue) -> Int) -> Int {
  after.sum(issue => issue.at(:treasury) * per_coin(issue))
    - before.sum(issue => issue.at(:treasury) * per_coin(issue))
}

pub fn Offering.summary(self) -> Text {
  if @coins == 0 { return "Nothing came from the {@source.name}." }
  "The {@source.name} brought {wording.money(@halfpence)}, "
    + "in coins averaging {tenths(10 * @grains / @coins)} grains."
}

// Where the silver lay when it was counted, in grains. `coin` is that in the coins at home.
pub type Silver { coin: Int, bullion: Int, exports: Int }
  claim @coin + @bullion + @exports == 240_000

pub spec fn Silver.is_count_of(self, money: Coinage) -> Bool {
  @bullion == money.bullion
    and @exports == money.bars_abroad + money.issues.sum(issue => issue.at(:abroad) * issue.grains)
}

pub fn count_silver(money: Coinage) -> Silver {
  claim result.is_count_of(money)

  purses = Estate.all.sum(estate => money.silver_at(:purse(estate)))
  hoards = Estate.all.sum(estate => money.silver_at(:hoard(estate)))
  proof coinage.silver_is_somewhere(money)
  Silver {
    coin: money.silver_at(:treasury) + purses + hoards,
    bullion: money.bullion,
    exports: money.silver_at(:abroad) + money.bars_abroad,
  }
}

// Adds up the silver, so that the player can see that none is missing.
pub fn Silver.summary(self) -> Text {
  total = @coin + @bullion + @exports
  "Silver in grains: {@coin.with_commas()} coin + {@bullion.with_commas()} bullion + "
    + "{@exports.with_commas()} exported = {total.with_commas()}."
}

// Two accounts, of which one starts where the other ends, make one account.
pub proof fn accounts_join(
  earlier: [Line],
  later: [Line],
  opening: [Issue],
  middle: [Issue],
  closing: [Issue],
) {
  require adds_up(earlier, opening, middle) and adds_up(later, middle, closing)
  claim adds_up(earlier + later, opening, closing)
}
