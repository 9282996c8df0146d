// The order to build, which pays for courses of the cathedral and lays them.
import ../estates { Estate }
import ../payments
import ../realm { Realm }
import ../treasury { pay_from_treasury, treasury_outlay }
import ./deed { Deed }

pub type Refusal =
  | no_courses
  | past_the_spire(unbuilt: Size)
  | too_many_this_year(allowance: Size)
  | cannot_afford(halfpence: Size)
  | merchants_short(left: Size, due: Size)

// A king who can lay nothing is told what stands in the way of one course.
pub fn build(edit realm: Realm, wanted: Size?) -> Deed {
  claim has_paid_for_courses(old realm, realm)

  // The masons lay what was ordered, or else the most that nothing stands in the way of.
  spec work = (old realm).cathedral
  spec ordered = wanted else most_courses(old realm) else 0
  claim succeeds == (build_obstacle(old realm, ordered) is none)
  claim if succeeds {
    realm.cathedral.courses == work.courses + ordered
      and realm.cathedral.laid_this_year == work.laid_this_year + ordered
  }

  // A king who asked for all that he could have is told just when another order would lay more.
  claim if succeeds {
    result is :built(_, _, _, has_stopped_short)
      and has_stopped_short
        == (wanted is none and any more in 1..=3 { build_obstacle(realm, more) is none })
  }

  courses = wanted else most_courses(realm) else 1
  if build_obstacle(realm, courses) is some(refusal) { fail refusal }

  paid = pay_builders(edit realm, courses * realm.carting_cost(), courses * realm.stone_cost())
  finished = realm.cathedral.lay(courses)

  // Nobody gives change, so two orders can sometimes pay for more courses than one can.
  :built(courses, paid, finished, wanted is none and most_courses(realm) is not none)
}

// Why this many courses can't be laid now, or none if they can.
fn build_obstacle(realm: Realm, courses: Size) -> Refusal? {
  spec work = realm.cathedral
  claim (result is none)
    == (1 <= courses <= min(3 - work.laid_this_year, 30 - work.courses)
      and treasury_outlay(realm, due_for(realm, :farmers, 20, courses))
          + due_for(realm, :merchants, 40, courses)
        <= realm.coinage.value_at(:treasury))

  if courses == 0 { return :no_courses }
  allowance = realm.cathedral.allowance()
  if courses > allowance {
    is_last = allowance == realm.cathedral.unbuilt()
    return if is_last { :past_the_spire(allowance) } else { :too_many_this_year(allowance) }
  }

  carting = courses * realm.carting_cost()
  stone = courses * realm.stone_cost()
  funds = realm.coinage.value_at(:treasury)

  // The farmers are paid first and give no change, which can leave too little for the merchants.
  left = funds - treasury_outlay(realm, carting)
  if left >= stone { return none }
  if carting + stone > funds {
    :cannot_afford(carting + stone)
  } else {
    :merchants_short(left, stone)
  }
}

// The most courses that can be laid now, or none if not even one can.
fn most_courses(realm: Realm) -> Size? {
  claim if result is some(most) { build_obstacle(realm, most) is none }
  claim every more in 1..=3 {
    if more > (result else 0) { build_obstacle(realm, more) is not none }
  }

  for courses in reverse 1..=realm.cathedral.allowance() {
    if build_obstacle(realm, courses) is none { return courses }
  }

  none
}

// Pays the farmers and then the merchants, and returns what they got together.
fn pay_builders(edit realm: Realm, carting: Size, stone: Size) -> Size {
  claim identical(realm, Realm { ..old realm, coinage: realm.coinage })

  // Both are paid in full, so long as the farmers leave enough for the stone.
  spec was = (old realm).coinage
  claim if treasury_outlay(old realm, carting) returns first {
    if 0 < stone <= was.value_at(:treasury) - first {
      has_paid(old realm, realm, :farmers, carting)
        and has_paid(old realm, realm, :merchants, stone)
    }
  }

  to_farmers = pay_from_treasury(edit realm, :farmers, carting)
  spec carted = realm.coinage.issues
  to_merchants = pay_from_treasury(edit realm, :merchants, stone)
  proof payments.others_gain_nothing(
    was.issues,
    carted,
    :treasury,
    :purse(:farmers),
    :purse(:merchants),
  )
  proof payments.others_gain_nothing(
    carted,
    realm.coinage.issues,
    :treasury,
    :purse(:merchants),
    :purse(:farmers),
  )
  to_farmers + to_merchants
}

// What an estate is due for some courses, in halfpence, if one cost `pence` at the coronation.
spec fn due_for(realm: Realm, estate: Estate, pence: Int, courses: Int) -> Int {
  courses * (2 * pence * realm.people[Int(estate)].price / 100)
}

// Whether an estate's purse has gained what it was due, to within a coin.
spec fn has_paid(before: Realm, after: Realm, estate: Estate, due: Int) -> Bool {
  due
    <= payments.value_gained(before.coinage.issues, after.coinage.issues, :purse(estate))
    < due + 4
}

pub spec fn has_paid_for_courses(before: Realm, after: Realm) -> Bool {
  laid = after.cathedral.courses - before.cathedral.courses
  has_paid(before, after, :farmers, due_for(before, :farmers, 20, laid))
    and has_paid(before, after, :merchants, due_for(before, :merchants, 40, laid))
}
