part of account

// Why the annual account adds up.

spec fn lacks_year(issues: [Issue], year: Int) -> Bool {
  every issue in issues { issue.year != year }
}

// Whether the lines account for the first `count` issues, and for no others.
spec fn is_drawn_up_to(lines: [Line], money: Coinage, count: Int) -> Bool {
  each_line_adds_up(lines, money.opening)
    and (every id in 0..money.issues.size, region: Region {
      shown(lines, money.issues[id].year, region)
        == if id < count { coinage.net_flow(money.journal, id, region) } else { 0 }
    })
    and every year: Size, region: Region {
      if lacks_year(money.issues, year) { shown(lines, year, region) == 0 }
    }
}

proof fn stock_of_only(issues: [Issue], id: Int, region: Region) {
  require 0 <= id < issues.size
  require every other in 0..issues.size { other == id or issues[other].year != issues[id].year }
  claim stock(issues, issues[id].year, region) == issues[id].within(region)
}

proof fn stocks_of(money: Coinage, id: Int, region: Region) {
  require 0 <= id < money.issues.size

  spec year = money.issues[id].year
  claim stock(money.issues, year, region) == money.issues[id].within(region)
  claim stock(money.opening, year, region) == brought_forward(money.opening, id, region)

  // No other issue has this year.
  stock_of_only(money.issues, id, region)
}

proof fn line_is_added(lines: [Line], money: Coinage, id: Int, line: Line) {
  require 0 <= id < money.issues.size and is_drawn_up_to(lines, money, id)
  require line.issue_year == money.issues[id].year
  require every region: Region {
    line.within(region) == money.issues[id].within(region)
      and line.net_flow(region) == coinage.net_flow(money.journal, id, region)
  }

  claim is_drawn_up_to(lines + [line], money, id + 1)

  prove every region: Region {
    line.within(region) == stock(money.opening, line.issue_year, region) + line.net_flow(region)
  } by {
    stocks_of(money, id, region)
  }

  prove every at in 0..=lines.size { (lines + [line])[..at] == lines[..at] }
}

proof fn issue_is_skipped(lines: [Line], money: Coinage, id: Int) {
  require 0 <= id < money.issues.size and is_drawn_up_to(lines, money, id)
  require money.issues[id].within(:anywhere) == 0
    and coinage.net_flow(money.journal, id, :anywhere) >= 0
  claim is_drawn_up_to(lines, money, id + 1)
}

proof fn year_is_drawn_up(lines: [Line], money: Coinage, year: Size, region: Region) {
  require is_drawn_up_to(lines, money, money.issues.size)
  claim stock(money.issues, year, region)
    == stock(money.opening, year, region) + shown(lines, year, region)

  if money.issues.find_where(issue => issue.year == year) is some(id) {
    stocks_of(money, id, region)
  }
}

proof fn all_are_drawn_up(lines: [Line], money: Coinage) {
  require is_drawn_up_to(lines, money, money.issues.size)
  claim adds_up(lines, money.opening, money.issues)

  prove every year: Size, region: Region {
    stock(money.issues, year, region)
      == stock(money.opening, year, region) + shown(lines, year, region)
  } by {
    year_is_drawn_up(lines, money, year, region)
  }
}
