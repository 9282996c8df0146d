// The orders that the king can give, and what comes of each.
import ./coinage { Face, Grains }
import ./estates { Estate }
import ./orders/deed { Deed }
import ./orders/melt { melt, melt_all }
import ./orders/mint { mint }
import ./orders/pay { pay_wages }
import ./orders/proclaim { proclaim }
import ./orders/remint { remint, spares_issues_in_use }
import ./orders/repair { repair }
import ./payments
import ./realm { Realm }
import ./recall
import ./treasury { pay_from_treasury, treasury_outlay }

// An order names an issue by its year. An amount that's left out means as much as possible.
pub type Order =
  | mint(grains: Grains, coins: Size?)
  | remint(grains: Grains, coins: Size?)
  | melt(year: Size, coins: Size?)
  | melt_all
  | pay(halfpence: Size?)
  | repair(leaks: Size?)
  | build(courses: Size?)
  | proclaim(year: Size, face: Face)
  | recall(year: Size)

pub type Refusal =
  | mint(mint.Refusal)
  | remint(remint.Refusal)
  | melt(melt.Refusal)
  | pay(pay.Refusal)
  | repair(repair.Refusal)
  | proclaim(proclaim.Refusal)
  | no_such_issue
  | cannot_afford(halfpence: Size)
  | no_courses
  | past_the_spire(unbuilt: Size)
  | too_many_this_year(allowance: Size)
  | merchants_short(left: Size, due: Size)
  | no_dies
  | recalls_itself
  | nothing_to_recall
  | cannot_replace(grains_short: Size)

pub fn obey(edit realm: Realm, order: Order) -> Deed {
  claim if fails { identical(realm, old realm) }

  // Only a remint gives an issue other silver or a fresh reputation, and never one that's in use.
  claim order is :remint(_, _) or realm.is_no_more_deceived_than(old realm)
  claim if order is :remint(_, _) { spares_issues_in_use(old realm, realm) }

  // No order alters the accounts, or what the next one starts from.
  claim realm.accounts == (old realm).accounts
    and realm.closing_silver == (old realm).closing_silver
    and realm.offerings == (old realm).offerings
    and realm.inherited == (old realm).inherited
    and realm.coinage.opening == (old realm).coinage.opening

  // A proclamation is made just when it's the year's first, and gives a real issue a new value.
  claim if order is :proclaim(year, face) {
    succeeds
      == (not (old realm).has_proclaimed
        and (old realm).issue_of(year) is some(id)
        and (old realm).coinage.issues[id].face != face)
  }

  claim realm.has_proclaimed
    == ((old realm).has_proclaimed or (succeeds and order is :proclaim(_, _)))

  // A coin's value changes only when its own issue is proclaimed, and then to what was ordered.
  claim every id, issue in (old realm).coinage.issues {
    realm.coinage.issues[id].face == match order {
      :proclaim(year, face) if succeeds and year == issue.year => face
      else => issue.face
    }
  }

  // No order sets a price or ends the year. Only wages clear the debt, and only masons mend leaks.
  claim realm.year == (old realm).year and every estate: Estate {
    realm.people[Int(estate)].price == (old realm).people[Int(estate)].price
  }

  claim order is :pay(_) or realm.wages_owed == (old realm).wages_owed
  claim order is :repair(_) or realm.leaks == (old realm).leaks

  // Only an order to build touches the cathedral, and what it lays is paid for.
  claim order is :build(_) or realm.cathedral == (old realm).cathedral
  claim if order is :build(_) { has_paid_for_courses(old realm, realm) }

  // The king pays by the truth, and only a recall moves coins in any other way.
  claim never uses coinage.Coinage.move except [payments.pay, recall.Plan.carry_out]
  claim before payments.pay(_, beliefs, from, _, _, _) { (old realm).is_believed_at(from, beliefs) }

  match order {
    :mint(grains, coins) => mint(edit realm, grains, coins) catch why { fail Refusal.mint(why) }
    :remint(grains, coins) => remint(edit realm, grains, coins) catch why {
      fail Refusal.remint(why)
    }
    :melt(year, coins) => melt(edit realm, year, coins) catch why { fail Refusal.melt(why) }
    :melt_all => melt_all(edit realm) catch why { fail Refusal.melt(why) }
    :pay(halfpence) => pay_wages(edit realm, halfpence) catch why { fail Refusal.pay(why) }
    :repair(leaks) => repair(edit realm, leaks) catch why { fail Refusal.repair(why) }
    :build(courses) => build(edit realm, courses)
    :proclaim(year, face) => proclaim(edit realm, year, face) catch why {
      fail Refusal.proclaim(why)
    }
    :recall(year) => order_recall(edit realm, year)
  }
}

// What an estate is due for some courses, in halfpence, if one cost `pence` at the coronation.
spec fn due_for(realm: Realm, estate: Estate, pence: Int, courses: Int) -> Int {
  courses * (2 * pence * realm.people[Int(estate)].price / 100)
}

// Whether an estate's purse has gained what it was due, to within a coin.
spec fn has_paid(before: Realm, after: Realm, estate: Estate, due: Int) -> Bool {
  due
    <= payments.value_gained(before.coinage.issues, after.coinage.issues, :purse(estate))
    < due + 4
}

spec fn has_paid_for_courses(before: Realm, after: Realm) -> Bool {
  laid = after.cathedral.courses - before.cathedral.courses
  has_paid(before, after, :farmers, due_for(before, :farmers, 20, laid))
    and has_paid(before, after, :merchants, due_for(before, :merchants, 40, laid))
}

// Why this many courses can't be laid now, or none if they can.
fn build_obstacle(realm: Realm, courses: Size) -> Refusal? {
  spec work = realm.cathedral
  claim (result is none)
    == (1 <= courses <= min(3 - work.laid_this_year, 30 - work.courses)
      and treasury_outlay(realm, due_for(realm, :farmers, 20, courses))
          + due_for(realm, :merchants, 40, courses)
        <= realm.coinage.value_at(:treasury))

  if courses == 0 { return :no_courses }
  allowance = realm.cathedral.allowance()
  if courses > allowance {
    is_last = allowance == realm.cathedral.unbuilt()
    return if is_last { :past_the_spire(allowance) } else { :too_many_this_year(allowance) }
  }

  carting = courses * realm.carting_cost()
  stone = courses * realm.stone_cost()
  funds = realm.coinage.value_at(:treasury)

  // The farmers are paid first and give no change, which can leave too little for the merchants.
  left = funds - treasury_outlay(realm, carting)
  if left >= stone { return none }
  if carting + stone > funds {
    :cannot_afford(carting + stone)
  } else {
    :merchants_short(left, stone)
  }
}

// The most courses that can be laid now, or none if not even one can.
fn most_courses(realm: Realm) -> Size? {
  claim if result is some(most) { build_obstacle(realm, most) is none }
  claim every more in 1..=3 {
    if more > (result else 0) { build_obstacle(realm, more) is not none }
  }

  for courses in reverse 1..=realm.cathedral.allowance() {
    if build_obstacle(realm, courses) is none { return courses }
  }

  none
}

// Pays the farmers and then the merchants, and returns what they got together.
fn pay_builders(edit realm: Realm, carting: Size, stone: Size) -> Size {
  claim identical(realm, Realm { ..old realm, coinage: realm.coinage })

  // Both are paid in full, so long as the farmers leave enough for the stone.
  spec was = (old realm).coinage
  claim if treasury_outlay(old realm, carting) returns first {
    if 0 < stone <= was.value_at(:treasury) - first {
      has_paid(old realm, realm, :farmers, carting)
        and has_paid(old realm, realm, :merchants, stone)
    }
  }

  to_farmers = pay_from_treasury(edit realm, :farmers, carting)
  spec carted = realm.coinage.issues
  to_merchants = pay_from_treasury(edit realm, :merchants, stone)
  proof payments.others_gain_nothing(
    was.issues,
    carted,
    :treasury,
    :purse(:farmers),
    :purse(:merchants),
  )
  proof payments.others_gain_nothing(
    carted,
    realm.coinage.issues,
    :treasury,
    :purse(:merchants),
    :purse(:farmers),
  )
  to_farmers + to_merchants
}

// A king who can lay nothing is told what stands in the way of one course.
fn build(edit realm: Realm, wanted: Size?) -> Deed {
  claim has_paid_for_courses(old realm, realm)

  // The masons lay what was ordered, or else the most that nothing stands in the way of.
  spec work = (old realm).cathedral
  spec ordered = wanted else most_courses(old realm) else 0
  claim succeeds == (build_obstacle(old realm, ordered) is none)
  claim if succeeds {
    realm.cathedral.courses == work.courses + ordered
      and realm.cathedral.laid_this_year == work.laid_this_year + ordered
  }

  // A king who asked for all that he could have is told just when another order would lay more.
  claim if succeeds {
    result is :built(_, _, _, has_stopped_short)
      and has_stopped_short
        == (wanted is none and any more in 1..=3 { build_obstacle(realm, more) is none })
  }

  courses = wanted else most_courses(realm) else 1
  if build_obstacle(realm, courses) is some(refusal) { fail refusal }

  paid = pay_builders(edit realm, courses * realm.carting_cost(), courses * realm.stone_cost())
  finished = realm.cathedral.lay(courses)

  // Nobody gives change, so two orders can sometimes pay for more courses than one can.
  :built(courses, paid, finished, wanted is none and most_courses(realm) is not none)
}

// Whether an estate has handed in what its own beliefs tell it to, and has had the proclaimed value
// of that back.
spec fn was_recalled(
  before: Realm,
  after: Realm,
  estate: Estate,
  old_id: Int,
  new_id: Int,
) -> Bool {
  recalled = before.coinage.issues[old_id]
  new = before.coinage.issues[new_id]
  old_belief = before.people[Int(estate)].beliefs[old_id]
  kept = recall.kept(recalled, new, estate, old_belief, after.people[Int(estate)].beliefs[new_id])
  handed_in = recalled.at(:purse(estate)) + recalled.at(:hoard(estate)) - kept
  replacements = after.coinage.issues[new_id].at(:purse(estate)) - new.at(:purse(estate))
  after.coinage.issues[old_id].at(:purse(estate)) == 0
    and after.coinage.issues[old_id].at(:hoard(estate)) == kept
    and recall.is_made_up(recalled, handed_in, new, replacements)
}

fn order_recall(edit realm: Realm, year: Size) -> Deed {
  claim realm.is_no_more_deceived_than(old realm)
  claim if succeeds {
    (old realm).issue_of(year) is some(old_id)
      and (old realm).issue_of((old realm).year) is some(new_id)
      and every estate: Estate { was_recalled(old realm, realm, estate, old_id, new_id) }
  }

  // The king is told of every coin of that issue that's still at home, outside his treasury.
  claim if succeeds and (old realm).issue_of(year) is some(id) {
    left = realm.coinage.issues[id]
    result is :recalled(_, _, missing, _)
      and missing == left.within(:anywhere) - left.at(:abroad) - left.at(:treasury)
  }

  old_id = realm.issue_of(year) else fail Refusal.no_such_issue
  new_id = realm.issue_of(realm.year) else fail Refusal.no_dies
  if old_id == new_id { fail Refusal.recalls_itself }

  plan = recall.plan(realm, old_id, new_id)
  if plan.handed_in() == 0 { fail Refusal.nothing_to_recall }
  if plan.shortfall(realm) > 0 { fail Refusal.cannot_replace(plan.shortfall(realm)) }

  plan.carry_out(edit realm)
  missing = Estate.all.sum(estate => realm.coinage.issues[old_id].at(:hoard(estate)))
  :recalled(plan.handed_in(), plan.replacements(), missing, has_buried: plan.hidden() > 0)
}
