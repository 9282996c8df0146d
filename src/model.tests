// Compares each year with a plain model of it, which shares no code with the game but the table of
// fortunes. It pins the amounts that the claims leave open, so tuning them means changing both.
import ./coinage { Face, Grains, Place }
import ./crown
import ./estates { Estate }
import ./fortune { Fortune }
import ./helpers { cathedral_of, try_order }
import ./opinion { Belief }
import ./realm { Realm }
import ./year

// The model numbers the estates, and each one's purse has its number.
const farmers = 0
const merchants = 1
const soldiers = 2
const hoards = 3  // Added to an estate's number.
const treasury = 6
const abroad = 7

const places: List<Place> = [
  :purse(:farmers),
  :purse(:merchants),
  :purse(:soldiers),
  :hoard(:farmers),
  :hoard(:merchants),
  :hoard(:soldiers),
  :treasury,
  :abroad,
]

data Coin { grains: Int, face: Int, held: List<Int>, beliefs: List<Int>, taken: List<Int> }

data Model {
  coins: List<Coin>,
  prices: List<Int>,
  anger: List<Int>,
  bullion: Int,
  bars_abroad: Int,
  leaks: Int,
  courses: Int,
  laid_this_year: Int,
}

fn model_of(realm: Realm) -> Model {
  money = realm.coinage
  Model {
    coins: List.filled_by(money.issues.size, id => Coin {
      grains: money.issues[id].grains,
      face: money.issues[id].face,
      held: places.map(place => Int(money.issues[id].at(place))),
      beliefs: realm.people.map(folk => Int(folk.beliefs[id])),
      taken: [0, 0, 0],
    }),
    prices: realm.people.map(folk => Int(folk.price)),
    anger: realm.people.map(folk => Int(folk.anger)),
    bullion: money.bullion,
    bars_abroad: money.bars_abroad,
    leaks: realm.leaks,
    courses: realm.cathedral.courses,
    laid_this_year: realm.cathedral.laid_this_year,
  }
}

fn Coin.worth_to(self, estate: Int) -> Int { 12 * @beliefs[estate] / @face }

fn Coin.move(edit self, count: Int, from: Int, to: Int) {
  @held[from] -= count
  @held[to] += count
}

fn Model.value(self, place: Int) -> Int { @coins.sum(coin => coin.held[place] * coin.face) }

// The issues from the lowest key to the highest, with the newer first in a tie.
fn Model.ranked(self, key: fn(Coin) -> Int) -> List<Int> {
  List.filled_by(@coins.size, id => Int(id)).sorted_by(id => (key(@coins[id]), -id))
}

// Returns what's left unpaid. A purse that's paid by anyone but its own hoard has takings.
fn Model.pay(edit self, order: [Int], from: Int, to: Int, due: Int) -> Int {
  var owed = due
  for id in order {
    edit coin = @coins[id]
    count = min(coin.held[from], max(owed, 0).ceil_div(coin.face))
    coin.move(count, from, to)
    if to < hoards and from != hoards + to { coin.taken[to] += count }
    owed -= count * coin.face
  }

  max(owed, 0)
}

fn Model.spend(edit self, estate: Int, to: Int, due: Int) -> Int {
  order = @ranked(coin => coin.worth_to(estate))
  _ = @pay(order, hoards + estate, estate, due - @value(estate))
  @pay(order, estate, to, due)
}

// Each has a buyer, a seller, the pence needed, a percentage of the purse, and the anger at
// doubling.
const purchases = [
  (soldiers, farmers, 550, 42, 70),
  (soldiers, merchants, 250, 36, 30),
  (merchants, farmers, 900, 30, 150),
  (farmers, merchants, 800, 25, 150),
]

fn Model.trade(edit self) {
  for (buyer, seller, pence, percent, _) in purchases {
    need = 2 * pence * @prices[seller] / 100
    unpaid = @spend(buyer, seller, max(need, @value(buyer) * percent / 100))
    @anger[buyer] += 25 * unpaid / need
  }
}

fn Model.trade_abroad(edit self, fortune: Fortune) {
  price = @prices[merchants]
  _ = @pay(@ranked(coin => 12 * coin.grains / coin.face), abroad, merchants, 12 * price)
  toll = min(24 * fortune.toll, @bars_abroad)
  @bullion += toll
  @bars_abroad -= toll

  var grains = (@value(merchants) * 14 / 100) * 1200 / price
  for id in @ranked(coin => -coin.worth_to(merchants)) {
    edit coin = @coins[id]
    count = min(coin.held[merchants], max(grains, 0).ceil_div(coin.grains))
    coin.move(count, merchants, abroad)
    grains -= count * coin.grains
  }

  _ = @spend(merchants, abroad, @value(merchants) * 8 / 100)
}

fn toward(from: Int, to: Int, percent: Int) -> Int {
  step = ((to - from).abs() * percent + 99) / 100
  if from < to { from + step } else { from - step }
}

fn Model.learn(edit self, fortune: Fortune) {
  for edit coin in @coins {
    for estate, percent in [20, 50, 30] {
      if coin.held[estate] + coin.held[hoards + estate] + coin.taken[estate] == 0 { continue }
      coin.beliefs[estate] =
        toward(coin.beliefs[estate], 10 * coin.grains, percent + fortune.scrutiny)
    }
  }
}

fn Model.pay_taxes(edit self, fortune: Fortune) {
  _ = @spend(farmers, treasury, 14 * fortune.rent)
  _ = @spend(merchants, treasury, 9 * @prices[merchants])
  _ = @spend(soldiers, treasury, 100)
}

fn Model.make_offerings(edit self, anger_at_next: [Int]) {
  for estate in 0..3 {
    if @courses < 5 or anger_at_next[estate] >= 30 { continue }
    _ = @pay(@ranked(coin => coin.worth_to(estate)), estate, treasury, @value(estate) / 50)
  }

  if @courses >= 15 {
    _ = @pay(@ranked(coin => 12 * coin.grains / coin.face), abroad, treasury, 200)
  }
}

// Tries the order on a copy, and keeps that if both estates were paid in full.
fn Model.build(edit self, courses: Int) -> Bool {
  if courses == 0 or @laid_this_year + courses > 3 or @courses + courses > 30 { return false }
  var built = Model {
    ..self,
    courses: @courses + courses,
    laid_this_year: @laid_this_year + courses,
  }

  order = @ranked(coin => 12 * coin.grains / coin.face)
  for (estate, pence) in [(farmers, 20), (merchants, 40)] {
    due = courses * (2 * pence * @prices[estate] / 100)
    if built.pay(order, treasury, estate, due) > 0 { return false }
  }

  self = built
  true
}

// Remints the newest issue, if that can be done.
fn Model.remint(edit self, grains: Int, wanted: Int?) {
  newest = @coins.size - 1
  melted = @coins[newest].held[treasury]
  silver = @bullion + melted * @coins[newest].grains
  count = wanted else silver / grains
  if @coins[newest].grains == grains or @coins[newest].held.sum() > melted { return }
  if count * grains > silver { return }

  for estate, margin in [80, 40, 60] {
    coins = @coins.sum(coin => coin.held[estate])
    believed = @coins.sum(coin => coin.held[estate] * coin.beliefs[estate])
    usual = if coins == 0 { 240 } else { believed / coins }
    @coins[newest].beliefs[estate] = usual.clamp(10 * grains - margin, 10 * grains + margin)
  }

  @coins[newest].grains = grains
  @coins[newest].held[treasury] = count
  @bullion = silver - count * grains
}

fn Model.hoard_and_reprice(edit self, estate: Int) {
  value = @coins.sum(coin => coin.taken[estate] * coin.face)
  if value == 0 { return }
  going = 12 * @coins.sum(coin => coin.taken[estate] * coin.beliefs[estate]) / value
  thrift = [35, 25, 15][estate]
  for edit coin in @coins {
    if 50 * coin.worth_to(estate) > 51 * going {
      coin.move(coin.held[estate] * thrift / 100, estate, hoards + estate)
    } else if coin.worth_to(estate) <= going {
      coin.move((coin.held[hoards + estate] + 1) / 2, hoards + estate, estate)
    }
  }

  was = @prices[estate]
  @prices[estate] = toward(was, max(144_000 / going, 100), 50)
  rise = max(100 * (@prices[estate] - was) / was, 0)
  for (buyer, seller, _, _, resentment) in purchases {
    if seller == estate { @anger[buyer] += rise * resentment / 100 }
  }
}

fn Model.pass(edit self, fortune: Fortune, wages_owed: Int) {
  anger_at_next = copy @anger
  for edit anger in @anger { anger = anger * 85 / 100 }
  @anger[soldiers] += 45 * wages_owed / (18 * fortune.wages * @prices[soldiers] / 100)
  @trade()
  @trade_abroad(fortune)
  @learn(fortune)
  @pay_taxes(fortune)
  @make_offerings(anger_at_next)
  for estate in 0..3 { @hoard_and_reprice(estate) }
  for edit coin in @coins { coin.taken = [0, 0, 0] }
  if fortune != :drought { @leaks += fortune.leaks + @leaks / 4 }
  if fortune != :drought and @laid_this_year == 0 and not [0, 5, 15, 30].has(@courses) {
    @courses -= 1
  }

  @laid_this_year = 0
}

// An issue that has any value, lies anywhere, and is believed to hold anything.
data Scattered { grains: Grains, face: Face, held: [u8; 8], beliefs: [Belief; 3] }

type Markup = Int where 0 <= it <= 300
type Courses = Int where 0 <= it <= 30
type CoursesOrdered = Int where 0 <= it <= 4

// The coins move as a :recall so that they aren't takings. The game counts a :trade in its journal
// toward the year's learning and prices, while the model starts with nothing taken.
fn scatter(edit realm: Realm, scattered: Scattered) {
  id = realm.open_issue(scattered.grains)
  realm.year += 1
  realm.coinage.proclaim(id, scattered.face)
  for estate in Estate.all {
    realm.folk(estate).beliefs[id] = scattered.beliefs[Int(estate)]
  }

  for at, place in places {
    coins = min(3 * Int(scattered.held[at]), realm.coinage.bullion / scattered.grains)
    realm.coinage.strike(id, coins)
    if place != :treasury { realm.coinage.move(id, coins, :treasury, place, :recall) }
  }
}

test "years pass as they do in the model" (
  seed: u32,
  issues: [Scattered; 3],
  old_face: Face,
  markups: [Markup; 3],
  courses: Courses,
  years: [(u16, CoursesOrdered?); 4],  // The wages that are offered, and an order to build.
) {
  var realm = Realm { ..Realm.new(seed), cathedral: cathedral_of(courses) }
  realm.coinage.import_bars(60_000)
  realm.coinage.proclaim(0, old_face)
  for scattered in issues { scatter(edit realm, scattered) }
  for estate in Estate.all { realm.folk(estate).price += markups[Int(estate)] }

  for (offered, wanted) in years {
    var model = model_of(realm)
    due = min(Int(offered), min(realm.wages_owed, model.value(treasury)))
    _ = try_order(edit realm, :pay(due))
    _ = model.pay(model.ranked(coin => 12 * coin.grains / coin.face), treasury, soldiers, due)

    _ = try_order(edit realm, :build(wanted.map(count => count)))
    for count in reverse 0..=4 {
      if (wanted else count) == count and model.build(count) { break }
    }

    model.pass(realm.fortune(), realm.wages_owed)
    _ = year.pass(edit realm)
    expect model_of(realm) == model
  }
}

test "pennies are reminted as they are in the model" (
  issues: [Scattered; 3],
  first: Grains,
  face: Face,
  orders: [(Grains, u16?, u8); 4],  // An order to remint, and the wages that are paid after it.
) {
  var realm = Realm.new(1)
  realm.coinage.import_bars(60_000)
  for scattered in issues { scatter(edit realm, scattered) }
  realm.coinage.import_bars(5000)
  _ = crown.obey(edit realm, :mint(first, 100))
  realm.coinage.proclaim(4, face)

  for (grains, wanted, wages) in orders {
    var model = model_of(realm)
    model.remint(grains, wanted.map(count => count))
    _ = try_order(edit realm, :remint(grains, wanted.map(count => count)))
    expect model_of(realm) == model
    _ = crown.obey(edit realm, :pay(Int(wages)))
  }
}
