// The state of a reign.
import ./account
import ./cathedral { Cathedral, carting_pence, stone_pence }
import ./coinage { Coinage, Grains, Issue, Place, full_weight }
import ./estates { Estate }
import ./fortune { Fortune }
import ./opinion { Belief, Price, coronation_price }

pub table Grievance | words: Str {
  dear_prices       | "prices"
  want              | "going without"
  unpaid            | "arrears"
  proclamation      | "proclamation"
  recall            | "recall"
}

// One estate's state of mind.
pub data Folk {
  beliefs: List<Belief>,  // One for each issue, in the coinage's order.
  price: Price = coronation_price,
  anger: Size = 0,
  grievances: Map<Grievance, Int> = Map(),  // The anger that each has caused lately.
}

pub const anger_fade_percent = 15

pub fn Folk.cool_down(edit self) {
  @anger -= (@anger * anger_fade_percent).ceil_div(100)
  @grievances.clear()
}

pub data Realm {
  year: Size,
  fortunes: List<Fortune>,
  inherited: List<Issue>,  // The coins at the coronation, which the accounts start from.
  coinage: Coinage,
  people: [Folk; 3],
  leaks: Size = 11,
  cathedral: Cathedral = Cathedral.new(),
  wages_owed: Size = 0,                    // In halfpence, with any arrears.
  has_proclaimed: Bool = false,            // The heralds ride out only once a year.
  accounts: List<account.Line> = [],       // The lines of every year that has ended.
  closing_silver: account.Silver,          // As the last year ended, or else at the coronation.
  offerings: List<account.Offering> = [],  // Those of the year that ended last.
}

// The coins on the day of the coronation, when every penny is honest.
fn inheritance() -> Coinage {
  claim result.opening == result.issues

  var money = Coinage.new()
  money.import_bars(7200 * full_weight)
  id = money.cut_dies(0, full_weight)
  money.strike(id, 6800)
  money.move(id, 2000, :treasury, :purse(:farmers), :trade)
  money.move(id, 2500, :treasury, :purse(:merchants), :trade)
  money.move(id, 400, :treasury, :purse(:soldiers), :trade)
  money.move(id, 1000, :treasury, :abroad, :trade)
  money.clear_journal()
  money
}

// Whether the accounts follow every coin from the coronation to the start of this year.
pub spec fn Realm.accounts_add_up(self) -> Bool {
  account.adds_up(@accounts, @inherited, @coinage.opening)
}

pub fn Realm.new(seed: u32) -> Realm {
  claim result.accounts_add_up() and result.inherited == result.coinage.issues
  claim result.cathedral.courses == 0 and result.cathedral.laid_this_year == 0

  money = inheritance()
  trusting = Folk { beliefs: [opinion.truth(full_weight)] }
  var realm = Realm {
    year: 1,
    fortunes: fortune.deal(seed),
    inherited: money.issues,
    closing_silver: account.count_silver(money),
    coinage: money,
    people: [trusting, trusting, trusting],
  }

  realm.wages_owed = realm.wages()
  realm
}

pub fn Realm.fortune(self) -> Fortune { @fortunes[@year - 1] }

// What the crown is charged at the coronation's prices.
const wages_pence = 900   // For the soldiers' service in a usual year.
const repair_pence = 100  // For mending one leak.

// What the soldiers ask for this year's service, in halfpence.
pub fn Realm.wages(self) -> Size {
  opinion.cost(wages_pence * @fortune().wages / 100, @folk(:soldiers).price)
}

// What the merchants ask for the lead and slate to mend one leak, in halfpence.
pub fn Realm.repair_cost(self) -> Size { opinion.cost(repair_pence, @folk(:merchants).price) }

// What the farmers ask to cart one course of the cathedral, in halfpence.
pub fn Realm.carting_cost(self) -> Size { opinion.cost(carting_pence, @folk(:farmers).price) }

// What the merchants ask for one course's stone, in halfpence.
pub fn Realm.stone_cost(self) -> Size { opinion.cost(stone_pence, @folk(:merchants).price) }

// Running code always reaches an estate this way. Claims index `people` for themselves, so that a
// slip here couldn't change both them and the code that they check.
pub fn Realm.folk(self, estate: Estate) -> edit Folk { @people[Int(estate)] }

// Whether these are the beliefs of whoever keeps coins in a place. The king and foreigners know the
// truth.
pub spec fn Realm.is_believed_at(self, place: Place, beliefs: [Belief]) -> Bool {
  match place {
    :purse(estate) | :hoard(estate) => beliefs == @people[Int(estate)].beliefs
    :treasury | :abroad => beliefs.size == @coinage.issues.size
      and every id, issue in @coinage.issues { beliefs[id] == 10 * issue.grains }
  }
}

// Whether every issue has kept its silver, and no belief has moved away from the truth or past it.
pub spec fn Realm.is_no_more_deceived_than(self, earlier: Realm) -> Bool {
  @coinage.issues.size >= earlier.coinage.issues.size
    and (every id, issue in earlier.coinage.issues { @coinage.issues[id].grains == issue.grains })
    and every estate: Estate {
      was = earlier.people[Int(estate)].beliefs
      now = @people[Int(estate)].beliefs
      now.size >= was.size and every id in 0..min(was.size, earlier.coinage.issues.size) {
        truth = 10 * earlier.coinage.issues[id].grains
        min(was[id], truth) <= now[id] <= max(was[id], truth)
      }
    }
}

pub fn Realm.provoke(edit self, estate: Estate, grievance: Grievance, anger: Size) {
  if anger == 0 { return }
  edit folk = @folk(estate)
  folk.anger += anger
  folk.grievances.get_or_insert(grievance, 0) += anger
}

// Angers an estate that's about to lose some halfpence. Losing everything would cause `fury`.
pub fn Realm.resent(edit self, estate: Estate, grievance: Grievance, loss: Size, fury: Size) {
  if loss == 0 { return }
  wealth = @coinage.value_at(:purse(estate)) + @coinage.value_at(:hoard(estate))
  @provoke(estate, grievance, fury * loss / wealth)
}

// Returns the position of the issue that was struck in this year of the reign.
pub fn Realm.issue_of(self, year: Size) -> Size? {
  try @coinage.issues.find_where(issue => issue.year == year)
}

// The coins of the first `count` issues in an estate's purse.
spec fn coins_in_purse(issues: [Issue], estate: Estate, count: Int) -> Int {
  range_list(0, min(count, issues.size)).sum(id => issues[id].at(:purse(estate)))
}

// The silver that it believes is in them, in tenths of a grain.
spec fn silver_in_purse(issues: [Issue], beliefs: [Belief], estate: Estate, count: Int) -> Int {
  range_list(0, min(count, min(issues.size, beliefs.size)))
    .sum(id => issues[id].at(:purse(estate)) * beliefs[id])
}

spec fn believed_average(issues: [Issue], beliefs: [Belief], estate: Estate) -> Int {
  coins = coins_in_purse(issues, estate, beliefs.size)
  if coins == 0 {
    240
  } else {
    silver_in_purse(issues, beliefs, estate, beliefs.size) / coins
  }
}

// Whether a guess at a new penny is the average coin in the purse, as far as the estate is fooled.
pub spec fn Realm.is_first_guess(self, estate: Estate, grains: Grains, guess: Belief) -> Bool {
  usual = believed_average(@coinage.issues, @people[Int(estate)].beliefs, estate)
  10 <= usual <= 240 and guess == opinion.first_impression(estate, usual, grains)
}

// Starts this year's issue, of which everyone forms a first impression, and returns its position.
pub fn Realm.open_issue(edit self, grains: Grains) -> Size {
  proved require every issue in @coinage.issues { issue.year != @year }
  claim every estate: Estate {
    was = (old @people)[Int(estate)].beliefs
    now = @people[Int(estate)].beliefs
    now.size == was.size + 1
      and now == was + [now[was.size]]
      and (old self).is_first_guess(estate, grains, now[was.size])
  }

  for estate in Estate.all {
    guess = @first_guess(estate, grains)
    @folk(estate).beliefs.push(guess)
  }

  @coinage.cut_dies(@year, grains)
}

// What an estate takes a penny for when it comes from new dies, whether they're cut or recut.
pub fn Realm.first_guess(self, estate: Estate, grains: Grains) -> Belief {
  claim @is_first_guess(estate, grains, result)

  opinion.first_impression(estate, @usual_penny(estate), grains)
}

// What an estate believes is in the average coin in its purse. With an empty purse, it remembers
// the old penny.
fn Realm.usual_penny(self, estate: Estate) -> Belief {
  claim result == believed_average(@coinage.issues, @people[Int(estate)].beliefs, estate)

  var coins = 0, silver = 0
  for id, belief in @folk(estate).beliefs {
    invariant id <= @coinage.issues.size and coins == coins_in_purse(@coinage.issues, estate, id)
    invariant silver == silver_in_purse(@coinage.issues, @people[Int(estate)].beliefs, estate, id)

    held = @coinage.issues[id].at(:purse(estate))
    coins += held
    silver += held * belief
  }

  if coins == 0 { opinion.truth(full_weight) } else { silver / coins }
}
