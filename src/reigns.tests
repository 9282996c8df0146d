// Plays whole reigns of arbitrary orders, and checks the rules of NOTES.md after every step.
import ./account { Line }
import ./cathedral { Cathedral }
import ./coinage { Face, Grains, Issue, Place }
import ./court
import ./crown { Order }
import ./epitaph
import ./estates { Estate }
import ./fortune
import ./helpers { is_readable, realm_with_courses, try_order, unwrapped }
import ./realm { Realm }
import ./wording { issue_name, pennies }
import ./year

// An order that names its issue by how many years ago it was struck, so that it usually exists.
type Whim =
  | mint(Grains, u16?)
  | remint(Grains, u16?)
  | melt(age: u8, u8?)
  | melt_all
  | pay(u16?)
  | repair
  | build(u8?)
  | proclaim(age: u8, Face)
  | recall(age: u8)

fn order_for(whim: Whim, realm: Realm) -> Order {
  years = realm.coinage.issues.map(issue => issue.year).reversed()
  match whim {
    :mint(grains, coins) => :mint(grains, coins.map(count => count))
    :remint(grains, coins) => :remint(grains, coins.map(count => count))
    :melt(age, coins) => :melt(years[age % years.size], coins.map(count => count))
    :melt_all => :melt_all
    :pay(halfpence) => :pay(halfpence.map(count => count))
    :repair => :repair(none)
    :build(courses) => :build(courses.map(count => count % 5))
    :proclaim(age, face) => :proclaim(years[age % years.size], face)
    :recall(age) => :recall(years[age % years.size])
  }
}

fn wealth(realm: Realm, estate: Estate) -> Int {
  realm.coinage.value_at(:purse(estate)) + realm.coinage.value_at(:hoard(estate))
}

fn check_step(before: Realm, after: Realm) {
  expect account.count_silver(after.coinage).summary().ends_with("= 240,000.")
  for id, issue in before.coinage.issues {
    expect after.coinage.issues[id].grains == issue.grains
    for estate in Estate.all {
      was = before.folk(estate).beliefs[id]
      truth = 10 * issue.grains
      expect min(was, truth) <= after.folk(estate).beliefs[id] <= max(was, truth)
    }
  }
}

// A remint touches nothing but this year's issue, and only while the king holds all of it.
fn check_remint(before: Realm, after: Realm) {
  expect account.count_silver(after.coinage).summary().ends_with("= 240,000.")
  id = before.coinage.issues.size - 1
  was = before.coinage.issues[id]
  [now] = after.coinage.issues[id..] else panic("not one issue for the year")
  expect was.year == before.year and now.year == was.year and now.face == was.face
  expect lying(was)[1..] == [0, 0, 0] and lying(now)[1..] == [0, 0, 0]
  expect after.coinage.issues[..id] == before.coinage.issues[..id]

  var rest = Realm { ..after, coinage: before.coinage }
  for estate in Estate.all {
    rest.folk(estate).beliefs[id] = before.folk(estate).beliefs[id]
  }

  expect rest == before
}

fn is_obeyed(take realm: Realm, order: Order) -> Bool { try_order(edit realm, order) }

// A slip that's put right at once leaves just the realm that the right order would have.
fn check_slip(realm: Realm, grains: Grains) {
  amounts: List<Size?> = [none, 0, realm.coinage.bullion / 50]
  for wanted in amounts {
    var right = copy realm
    _ = crown.obey(edit right, :mint(grains, wanted))
    for slipped in amounts {
      var mended = copy realm
      _ = crown.obey(edit mended, :mint(25 - grains, slipped))
      _ = crown.obey(edit mended, :remint(grains, wanted))
      expect mended == right
    }
  }
}

// Checks a recall's answer against the issue's coins, as they lay before it and after.
fn check_recall_answer(answer: Str, before: Issue, after: Issue) {
  told = unwrapped(answer)
  hoarded = lying(after)[2]
  expect told.contains("takes in {pennies(lying(before).sum() - lying(after).sum())},")
  expect told.contains("can't be found") == (hoarded > 0)
  if hoarded > 0 {
    expect told.contains("Another {pennies(hoarded)} can't be found")
  }

  expect told.contains("dug")
    == Estate.all.any(estate => after.at(:hoard(estate)) > before.at(:hoard(estate)))
}

// Whether an order left out its amount, and yet would move more coins if it were given once more.
fn has_stopped_short(after: Realm, order: Order) -> Bool {
  is_bare = match order {
    :mint(_, amount) | :remint(_, amount) | :melt(_, amount) => amount is none
    :pay(amount) | :repair(amount) | :build(amount) => amount is none
    :melt_all => true
    :proclaim(_, _) | :recall(_) => false
  }

  if not is_bare { return false }
  var repeated = copy after
  try_order(edit repeated, order) and repeated.coinage.issues != after.coinage.issues
}

fn says_build_again(answer: Str) -> Bool { unwrapped(answer).contains("build again") }

fn give(edit realm: Realm, order: Order) {
  before = copy realm
  deed = crown.obey(edit realm, order) catch refusal {
    expect realm == before and is_readable(court.refuse(refusal))
    if order is :mint(grains, coins) {
      expect court.refuse(refusal).contains("remint") == is_obeyed(realm, :remint(grains, coins))
    }

    return
  }

  answer = court.confirm(deed, realm)
  expect is_readable(answer) and says_build_again(answer) == has_stopped_short(realm, order)
  if order is :remint(_, _) { check_remint(before, realm) } else { check_step(before, realm) }

  // No order rewrites the past, as the player reads it.
  expect court.annual_account(realm) == court.annual_account(before)
  for issue in before.coinage.issues {
    expect court.travels(realm, issue.year) == court.travels(before, issue.year)
  }

  // A recall gives everyone their money's proclaimed value back, to within a coin.
  if order is :recall(issue_year) {
    expect Estate.all.all(estate => 0 <= wealth(realm, estate) - wealth(before, estate) < 4)
    id = realm.issue_of(issue_year) else panic("no such issue")
    check_recall_answer(answer, before.coinage.issues[id], realm.coinage.issues[id])
  }
}

// Follows one issue through the accounts, keeping a count from the movements alone.
fn check_travels(lines: [Line], opening_coins: Int, opening_abroad: Int) {
  var coins = opening_coins, hoards = 0, abroad = opening_abroad
  for line in lines {
    coins += line.struck - line.melted
    hoards += line.buried - line.dug_up
    abroad += line.sailed - line.came_home
    expect line.hoards == hoards and line.abroad == abroad
    expect line.treasury + line.purses + line.hoards + line.abroad == coins
  }
}

// The numbers in a printed row, after its label.
fn cells(row: Str) -> List<Int> {
  words = row.words().list()
  words[1..].map(word => if word == "." { 0 } else { word.to_int() else panic("not a number") })
}

// An issue's coins in the chest, purses, hoards and abroad.
fn lying(issue: Issue) -> List<Int> {
  [
    issue.at(:treasury),
    Estate.all.sum(estate => issue.at(:purse(estate))),
    Estate.all.sum(estate => issue.at(:hoard(estate))),
    issue.at(:abroad),
  ]
}

// Checks the account as the player reads it against the coins themselves: as they lay when the year
// began, when the king had given his orders, and now.
fn check_printed_account(opening: [Issue], ordered: [Issue], realm: Realm) {
  rows = court.annual_account(realm).lines()
  var offered = [0, 0, 0]  // The coins, halfpence and grains that came in besides the taxes.
  for id, issue in realm.coinage.issues {
    was = opening.get(id).map(earlier => lying(earlier)) else [0, 0, 0, 0]
    found = rows.filter(row => row.starts_with("{issue_name(issue.year)} "))
    if found.is_empty() {
      expect was.sum() == 0 and lying(issue).sum() == 0
      continue
    }

    row = cells(found[0])
    [struck, taxes, buried, dug_up, sailed, came_home, ..] = row else panic("a short row")
    expect found.size == 1 and row[6..] == lying(issue)
    expect lying(issue).sum() == was.sum() + struck
    expect lying(issue)[2..] == [was[2] + buried - dug_up, was[3] + sailed - came_home]
    untaxed = issue.at(:treasury) - ordered[id].at(:treasury) - taxes
    expect untaxed >= 0
    for at, per_coin in [1, Int(issue.face), Int(issue.grains)] {
      offered[at] += untaxed * per_coin
    }

    travels = court.travels(realm, issue.year).lines()
    expect cells(travels[travels.size - 1]) == row
  }

  // The treasury gained just the taxes and the offerings, each of which has its sentence.
  expect offered[0] == realm.offerings.sum(offering => offering.coins)
  expect offered[1] == realm.offerings.sum(offering => offering.halfpence)
  expect offered[2] == realm.offerings.sum(offering => offering.grains)
  expect realm.offerings.size == [5, 15].count(courses => realm.cathedral.courses >= courses)
  expect realm.offerings.all(offering => rows.has(offering.summary()))

  // The count below the table is of those same coins.
  at_home = realm.coinage.issues.sum(issue => lying(issue)[..3].sum() * issue.grains)
  bullion = realm.coinage.bullion
  count = "{at_home.with_commas()} coin + {bullion.with_commas()} bullion + "
    + "{(240_000 - at_home - bullion).with_commas()} exported"
  expect rows.has("Silver in grains: {count} = 240,000.")
}

// How far all the people's beliefs are from the truth, in tenths of a grain.
fn deception(realm: Realm) -> Int {
  var total = 0
  for id, issue in realm.coinage.issues {
    total += realm.people.sum(folk => (folk.beliefs[id] - 10 * issue.grains).abs())
  }

  total
}

// The treasury as it stood after the last year's taxes.
fn after_taxes(realm: Realm) -> Int {
  realm.coinage.value_at(:treasury) - realm.offerings.sum(offering => offering.halfpence)
}

// Offerings aren't taxes or takings, and anger nobody. So the year would have brought the same
// taxes, prices and anger with no cathedral.
fn check_offerings(before: Realm, after: Realm) {
  var bare = Realm { ..before, cathedral: Cathedral.new() }
  _ = year.pass(edit bare)
  expect after.people == bare.people and after_taxes(after) == bare.coinage.value_at(:treasury)
  expect after.accounts.map(line => line.taxes) == bare.accounts.map(line => line.taxes)
}

// Checks what the omen promised, by comparing the year with how it would have gone if it were calm.
fn check_omen(before: Realm, after: Realm) {
  expect court.situation(before).contains(fortune.omen(before.fortune()))

  var calm = copy before
  calm.fortunes[calm.year - 1] = :calm
  calm_wages = calm.wages()
  _ = year.pass(edit calm)
  calm_toll = calm.coinage.bullion - before.coinage.bullion
  toll = after.coinage.bullion - before.coinage.bullion
  extra_tax = after_taxes(after) - after_taxes(calm)

  // Farmers whose last coin goes on the lower of two rents pay the same under either.
  match before.fortune() {
    :calm => expect after.leaks > before.leaks
    :gales => expect after.leaks > calm.leaks
    :drought => {
      expect after.leaks == before.leaks
      expect if wealth(after, :farmers) > 0 { extra_tax < 0 } else { extra_tax == 0 }
    }
    :raiders => expect 2 * before.wages() == 3 * calm_wages
    :plenty => expect if wealth(calm, :farmers) > 0 { extra_tax > 0 } else { extra_tax == 0 }
    :pirates => expect toll == 0
    :wool_boom => expect toll == 4 * calm_toll and toll > 0
    :assayer => expect deception(after) <= deception(calm)
  }
}

// A king who falls is put back on the throne, so that the worst of coinages get their 15 years too.
fn end_year(edit realm: Realm, opening: [Issue]) {
  before = copy realm
  ending = year.pass(edit realm)
  check_step(before, realm)
  check_omen(before, realm)
  check_offerings(before, realm)
  check_printed_account(opening, before.coinage.issues, realm)
  expect is_readable(court.annual_account(realm)) and is_readable(court.assay(realm))
  if ending is some(end) {
    expect is_readable(epitaph.write(realm, end))
    if realm.year < year.reign_years { realm.year += 1 }
    realm.leaks = 5
    realm.has_proclaimed = false
    realm.wages_owed = realm.wages()
  }

  expect is_readable(court.situation(realm))
}

test "the rules hold whatever the king does" (
  seed: u32,
  plans: [(Grains, [Whim; 4]); 15],
  is_builder: Bool,
) {
  var realm = Realm.new(seed)
  for (grains, whims) in plans {
    opening = copy realm.coinage.issues
    check_slip(realm, grains)
    give(edit realm, :mint(grains, 0))
    for whim in whims { give(edit realm, order_for(whim, realm)) }
    dies = realm.coinage.issues[opening.size].grains  // A whim may have recut them.
    give(edit realm, :mint(dies, none))
    if is_builder { give(edit realm, :build(none)) }  // Whims alone seldom get past the choir.
    give(edit realm, :pay(none))
    end_year(edit realm, opening)
  }

  for issue in realm.coinage.issues {
    lines = realm.accounts.filter(line => line.issue_year == issue.year)
    if issue.year == 0 { check_travels(lines, 6800, 1000) } else { check_travels(lines, 0, 0) }
    expect issue.at(:abroad) == (lines.last()?.abroad else 0)
  }
}

test "farmers whom the king has ruined pay only what they have, even in a year of plenty" {
  years: List<List<Order>> = [
    [:melt_all, :mint(23, none), :pay(none), :repair(4)],
    [:melt_all, :mint(10, none), :proclaim(1, 3), :pay(none)],
    [:repair(5)],
  ]

  var realm = Realm.new(3)
  for orders in years {
    for order in orders { give(edit realm, order) }
    expect year.pass(edit realm) is none
  }

  give(edit realm, :mint(4, none))
  give(edit realm, :proclaim(0, 1))
  give(edit realm, :recall(1))
  before = copy realm
  _ = year.pass(edit realm)
  expect before.fortune() == :plenty and wealth(realm, :farmers) == 0
  expect court.situation(before).contains("the farmers will owe more rent.")
  check_omen(before, realm)
}

// A realm whose treasury holds two heaps of bad coins, each given as its count and its face. Old
// pennies, which are spent last, make it up to `halfpence`, or to one more.
fn realm_with_change(heaps: [(Size, Face)], halfpence: Size) -> Realm {
  var realm = realm_with_courses(3)
  for at, (coins, face) in heaps {
    id = realm.open_issue(1 + 4 * at)
    realm.coinage.strike(id, coins)
    realm.coinage.proclaim(id, face)
    realm.year += 1
  }

  realm.coinage.melt(0, (realm.coinage.value_at(:treasury) - halfpence) / 2)
  realm
}

// Random reigns hardly ever leave the treasury this close to the price of some courses.
test "whatever change the treasury holds, the king is told just when build has stopped short" {
  faces: List<Face> = [1, 2, 3, 4]
  heaps = faces.flat_map(face => [1, 13, 27].map(coins => (Size(coins), face)))
  amounts: List<Size?> = [none, 1, 2]
  var short_stops = 0
  for halfpence in [240, 242, 360, 362] {
    for first in heaps {
      for second in heaps {
        for wanted in amounts {
          var realm = realm_with_change([first, second], halfpence)
          deed = crown.obey(edit realm, :build(wanted)) catch _ { continue }
          answer = court.confirm(deed, realm)
          is_short = wanted is none and is_obeyed(realm, :build(none))
          expect is_readable(answer) and says_build_again(answer) == is_short
          if is_short { short_stops += 1 }
        }
      }
    }
  }

  expect short_stops > 0
}
