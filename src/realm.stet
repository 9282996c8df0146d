// The state of a reign.
import ./coinage { Coinage, full_weight }

pub data Realm { year: Size, coinage: Coinage }

// The realm on the day of the coronation, when every penny is honest.
pub fn Realm.new() -> Realm {
  var money = Coinage.new()
  money.import_bars(7200 * full_weight)
  id = money.cut_dies(0, full_weight)
  money.strike(id, 6800)
  money.move(id, 2000, :treasury, :purse(:farmers), :trade)
  money.move(id, 2500, :treasury, :purse(:merchants), :trade)
  money.move(id, 400, :treasury, :purse(:soldiers), :trade)
  money.move(id, 1000, :treasury, :abroad, :trade)
  Realm { year: 1, coinage: money }
}

// Returns the position of the issue that was struck in this year of the reign.
pub fn Realm.issue_of(self, year: Size) -> Size? {
  try @coinage.issues.find_where(issue => issue.year == year)
}
