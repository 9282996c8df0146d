// The people's year: they trade, find out what's in their coins, pay taxes and set their prices.
import ./coinage { Coinage, Issue, Place, Purpose, full_weight, paid_in_trade, penny }
import ./estates { Estate }
import ./opinion { Belief, Worth, coronation_price }
import ./payments
import ./realm { Realm }

// A year's purchases, in the order that they happen. `pence` is what the buyer needs, at the
// coronation's prices. A buyer with a fat purse spends `percent` of it instead.
// `resentment` is the anger that the buyer feels if the price doubles.
table Trade | buyer: Estate | seller: Estate | pence: Size | percent: Size | resentment: Size {
  bread     | :soldiers     | :farmers       | 550         | 42            | 70
  ale       | :soldiers     | :merchants     | 250         | 36            | 30
  wool      | :merchants    | :farmers       | 900         | 30            | 150
  wares     | :farmers      | :merchants     | 800         | 25            | 150
}

// Has an estate pay out of its purse, digging up only as much as it must. Returns what's unpaid.
fn pay_from_purse(
  edit realm: Realm,
  payer: Estate,
  to: Place,
  due: Size,
  purpose: Purpose,
) -> Size {
  require to != :purse(payer) and to != :hoard(payer)
  claim identical(realm, Realm { ..old realm, coinage: realm.coinage })

  // By the payer's own beliefs, no coin is dug up while a poorer one stays in the ground.
  spec was = (old realm).coinage.issues
  spec own = (old realm).people[Int(payer)].beliefs
  claim realm.coinage.issues.size == was.size and own.size == was.size
  claim every id in 0..was.size, poorer in 0..was.size {
    if realm.coinage.issues[id].at(:hoard(payer)) != was[id].at(:hoard(payer))
        and payments.is_spent_sooner(was, own, poorer, id) {
      realm.coinage.issues[poorer].at(:hoard(payer)) == 0
    }
  }

  // Nor is one handed over while a poorer one stays in the purse.
  claim every id in 0..was.size, poorer in 0..was.size {
    if realm.coinage.issues[id].at(to) != was[id].at(to)
        and payments.is_spent_sooner(was, own, poorer, id) {
      realm.coinage.issues[poorer].at(:purse(payer)) == 0
    }
  }

  // Nothing is dug up while the purse will do.
  claim if due <= (old realm).coinage.value_at(:purse(payer)) {
    every id in 0..was.size {
      realm.coinage.issues[id].at(:hoard(payer)) == was[id].at(:hoard(payer))
    }
  }

  beliefs = realm.folk(payer).beliefs
  lacking = max(due - realm.coinage.value_at(:purse(payer)), 0)
  _ = payments.pay(edit realm.coinage, beliefs, :hoard(payer), :purse(payer), lacking, :saving)
  payments.pay(edit realm.coinage, beliefs, :purse(payer), to, due, purpose)
}

const want_anger = 25  // What a buyer feels on going without the whole of one purchase.

pub fn trade(edit realm: Realm) {
  // Every coin that moves here, abroad or in taxes is chosen by its holder's own beliefs.
  claim before payments.pay(_, beliefs, from, _, _, _) { (old realm).is_believed_at(from, beliefs) }
  claim never uses coinage.Coinage.move except [payments.pay]

  for purchase in Trade.all {
    need = opinion.cost(purchase.pence, realm.folk(purchase.seller).price)
    spare = realm.coinage.value_at(:purse(purchase.buyer)) * purchase.percent / 100
    unpaid =
      pay_from_purse(edit realm, purchase.buyer, :purse(purchase.seller), max(need, spare), :trade)
    realm.provoke(purchase.buyer, :want, want_anger * unpaid / need)
  }
}

const wool_fleet_pence = 600
const imports_percent = 14  // The part of their purse that the merchants spend abroad by weight.
const fair_percent = 8      // The part that they spend at the border fair, where nobody has scales.
const toll_grains = 2400

// Foreigners buy wool with the worst of the realm's coins that they hold, and pay the crown's toll
// in bars. Then the merchants buy wine from them by weight, and pass off what they can at the
// border fair, which is how a bad penny gets abroad.
pub fn trade_abroad(edit realm: Realm) {
  claim before payments.pay(_, beliefs, from, _, _, _) { (old realm).is_believed_at(from, beliefs) }
  claim before payments.pay_by_weight(_, beliefs, from, _) {
    (old realm).is_believed_at(from, beliefs)
  }

  claim never uses coinage.Coinage.move except [payments.pay, payments.pay_by_weight]

  merchants = realm.folk(:merchants)
  wool = opinion.cost(wool_fleet_pence, merchants.price)
  assayed = payments.true_beliefs(realm.coinage)
  _ = payments.pay(edit realm.coinage, assayed, :abroad, :purse(:merchants), wool, :trade)
  toll = toll_grains * realm.fortune().toll / 100
  realm.coinage.import_bars(min(toll, realm.coinage.bars_abroad))

  budget = realm.coinage.value_at(:purse(:merchants)) * imports_percent / 100
  grains = budget * full_weight * 100 / (penny * merchants.price)
  payments.pay_by_weight(edit realm.coinage, merchants.beliefs, :purse(:merchants), grains)
  at_fair = realm.coinage.value_at(:purse(:merchants)) * fair_percent / 100
  _ = pay_from_purse(edit realm, :merchants, :abroad, at_fair, :trade)
}

// Whether an estate's beliefs about the first `count` issues have come nearer the truth wherever it
// handled the coin and was wrong, and are otherwise as they were.
spec fn has_learned(
  money: Coinage,
  estate: Estate,
  was: [Belief],
  now: [Belief],
  count: Int,
) -> Bool {
  now.size == was.size and every id in 0..min(was.size, money.issues.size) {
    issue = money.issues[id]
    truth = 10 * issue.grains
    handled = issue.at(:purse(estate))
      + issue.at(:hoard(estate))
      + paid_in_trade(money.journal, id, :purse(estate))
    if id >= count or handled == 0 or was[id] == truth {
      now[id] == was[id]
    } else {
      truth <= now[id] < was[id] or was[id] < now[id] <= truth
    }
  }
}

// People only learn about coins that they still hold, or that they were paid in trade this year.
pub fn discover(edit realm: Realm) {
  claim identical(realm, Realm { ..old realm, people: realm.people })
  claim every estate: Estate {
    has_learned(
      realm.coinage,
      estate,
      (old realm).people[Int(estate)].beliefs,
      realm.people[Int(estate)].beliefs,
      realm.coinage.issues.size,
    )
  }

  scrutiny = realm.fortune().scrutiny
  for at, estate in Estate.all {
    invariant every each: Estate {
      has_learned(
        realm.coinage,
        each,
        (old realm).people[Int(each)].beliefs,
        realm.people[Int(each)].beliefs,
        if Int(each) < at { realm.coinage.issues.size } else { 0 },
      )
    }

    for id, issue in realm.coinage.issues {
      invariant has_learned(
        realm.coinage,
        estate,
        (old realm).people[Int(estate)].beliefs,
        realm.people[Int(estate)].beliefs,
        id,
      )

      held = issue.at(:purse(estate)) + issue.at(:hoard(estate))
      if held == 0 and realm.coinage.received(id, :purse(estate)) == 0 { continue }
      edit belief = realm.folk(estate).beliefs[id]
      belief = opinion.learn(belief, issue.grains, estate.shrewdness + scrutiny)
    }
  }
}

// A usual year's taxes, at the coronation's prices.
const rent_pence = 700
const duty_pence = 450
const poll_tax_pence = 50

// Custom fixes the farmers' rent and the soldiers' poll tax in pence, however little a penny comes
// to buy. Only the merchants' duty rises with prices.
fn tax_due(realm: Realm, estate: Estate) -> Size {
  match estate {
    :farmers => opinion.cost(rent_pence * realm.fortune().rent / 100, coronation_price)
    :merchants => opinion.cost(duty_pence, realm.folk(:merchants).price)
    :soldiers => opinion.cost(poll_tax_pence, coronation_price)
  }
}

pub fn collect_taxes(edit realm: Realm) {
  claim before payments.pay(_, beliefs, from, _, _, _) { (old realm).is_believed_at(from, beliefs) }
  claim never uses coinage.Coinage.move except [payments.pay]

  for estate in Estate.all {
    _ = pay_from_purse(edit realm, estate, :treasury, tax_due(realm, estate), :tax)
  }
}

// The proclaimed value of what an estate was paid this year in the first `count` issues.
spec fn value_taken(money: Coinage, estate: Estate, count: Int) -> Int {
  range_list(0, min(count, money.issues.size))
    .sum(id => paid_in_trade(money.journal, id, :purse(estate)) * money.issues[id].face)
}

// The silver that it believes is in those coins, in tenths of a grain.
spec fn silver_taken(money: Coinage, beliefs: [Belief], estate: Estate, count: Int) -> Int {
  range_list(0, min(count, beliefs.size))
    .sum(id => paid_in_trade(money.journal, id, :purse(estate)) * beliefs[id])
}

// The believed silver in the year's takings, over their proclaimed value, in the unit of a Worth.
spec fn believed_rate(money: Coinage, beliefs: [Belief], estate: Estate) -> Int? {
  value = value_taken(money, estate, money.issues.size)
  if value == 0 {
    none
  } else {
    12 * silver_taken(money, beliefs, estate, money.issues.size) / value
  }
}

// What an estate believes of the coins that it was paid this year, or none if it was paid nothing.
fn takings(realm: Realm, estate: Estate) -> Worth? {
  claim result == believed_rate(realm.coinage, realm.people[Int(estate)].beliefs, estate)

  var value = 0, weighted = 0
  for id, issue in realm.coinage.issues {
    invariant value == value_taken(realm.coinage, estate, id)
    invariant weighted
      == 12 * silver_taken(realm.coinage, realm.people[Int(estate)].beliefs, estate, id)

    paid = realm.coinage.received(id, :purse(estate)) * issue.face
    value += paid
    weighted += paid * opinion.worth(realm.folk(estate).beliefs[id], issue.face)
  }

  if value == 0 { none } else { weighted / value }
}

// How many coins of an issue an estate should bury, or below 0 how many it should dig up, if it
// believes that it's being paid at the `going` rate. The issue's real silver has no part in it.
spec fn coins_to_bury(issue: Issue, belief: Int, estate: Estate, going: Int?) -> Int {
  rate = going else return 0
  worth = 12 * belief / issue.face
  if 100 * worth > 102 * rate { return issue.at(:purse(estate)) * estate.thrift / 100 }
  if worth > rate { 0 } else { -((issue.at(:hoard(estate)) + 1) / 2) }
}

spec fn has_buried(before: Issue, after: Issue, estate: Estate, coins: Int) -> Bool {
  after.at(:hoard(estate)) == before.at(:hoard(estate)) + coins
    and after.at(:purse(estate)) == before.at(:purse(estate)) - coins
}

// People bury coins that they believe are clearly better than those they're being paid in, and
// bring half of a buried issue out again once it seems no better.
pub fn hoard(edit realm: Realm) {
  spec was = (old realm).coinage
  claim realm.coinage.issues.size == was.issues.size
  claim every estate: Estate {
    own = (old realm).people[Int(estate)].beliefs
    every id in 0..min(own.size, was.issues.size) {
      coins = coins_to_bury(was.issues[id], own[id], estate, believed_rate(was, own, estate))
      has_buried(was.issues[id], realm.coinage.issues[id], estate, coins)
    }
  }

  rates = Estate.all.map(estate => takings(realm, estate))
  for estate in Estate.all {
    going = rates[Int(estate)] else continue
    sort_purse(edit realm.coinage, realm.folk(estate).beliefs, estate, going)
  }
}

// A coin is buried if it seems worth more than this percentage of the going rate.
const worth_burying_percent = 102

// One estate's part in `hoard`.
fn sort_purse(edit money: Coinage, beliefs: [Belief], estate: Estate, going: Worth) {
  require beliefs.size == money.issues.size
  spec was = (old money).issues
  claim money.issues.size == was.size
  claim every id in 0..was.size {
    has_buried(
      was[id],
      money.issues[id],
      estate,
      coins_to_bury(was[id], beliefs[id], estate, going),
    )
  }

  claim every id in 0..was.size {
    money.issues[id].face == was[id].face and every other: Estate {
      other == estate or has_buried(was[id], money.issues[id], other, 0)
    }
  }

  for id, belief in beliefs {
    invariant every later in id..was.size { money.issues[later] == was[later] }
    invariant every done in 0..id {
      has_buried(
        was[done],
        money.issues[done],
        estate,
        coins_to_bury(was[done], beliefs[done], estate, going),
      )
    }

    issue = money.issues[id]
    worth = opinion.worth(belief, issue.face)
    if worth * 100 > going * worth_burying_percent {
      buried = issue.at(:purse(estate)) * estate.thrift / 100
      money.move(id, buried, :purse(estate), :hoard(estate), :saving)
    } else if worth <= going {
      dug_up = issue.at(:hoard(estate)).ceil_div(2)
      money.move(id, dug_up, :hoard(estate), :purse(estate), :saving)
    }
  }
}

// An estate that raises its prices turns its customers against the king.
pub fn set_prices(edit realm: Realm) {
  // Each price follows what that seller believes of their takings, or stays if they had none.
  claim every estate: Estate {
    was = (old realm).people[Int(estate)]
    realm.people[Int(estate)].price
      == match believed_rate((old realm).coinage, was.beliefs, estate) {
        some(rate) if 30 <= rate <= 2880 => opinion.reprice(was.price, rate)
        else => was.price
      }
  }

  for estate in Estate.all {
    worth = takings(realm, estate) else continue
    before = realm.folk(estate).price
    after = opinion.reprice(before, worth)
    realm.folk(estate).price = after
    rise = 100 * max(after - before, 0) / before
    for purchase in Trade.all.filter(purchase => purchase.seller == estate) {
      realm.provoke(purchase.buyer, :dear_prices, rise * purchase.resentment / 100)
    }
  }
}
