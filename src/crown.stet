// The orders that the king can give, and what holds of them all. Each has its own file in orders/,
// with its refusals and claims.
import ./coinage { Face, Grains }
import ./estates { Estate }
import ./orders/build { build, has_paid_for_courses }
import ./orders/deed { Deed }
import ./orders/melt { melt, melt_all }
import ./orders/mint { mint }
import ./orders/pay { pay_wages }
import ./orders/proclaim { may_proclaim, proclaim }
import ./orders/recall { recall }
import ./orders/remint { remint, spares_issues_in_use }
import ./orders/repair { repair }
import ./payments
import ./realm { Realm }

// An order names an issue by its year. An amount that's left out means as much as possible.
pub type Order =
  | mint(grains: Grains, coins: Size?)
  | remint(grains: Grains, coins: Size?)
  | melt(year: Size, coins: Size?)
  | melt_all
  | pay(halfpence: Size?)
  | repair(leaks: Size?)
  | build(courses: Size?)
  | proclaim(year: Size, face: Face)
  | recall(year: Size)

pub type Refusal =
  | mint(mint.Refusal)
  | remint(remint.Refusal)
  | melt(melt.Refusal)
  | pay(pay.Refusal)
  | repair(repair.Refusal)
  | build(build.Refusal)
  | proclaim(proclaim.Refusal)
  | recall(recall.Refusal)

pub fn obey(edit realm: Realm, order: Order) -> Deed {
  claim if fails { identical(realm, old realm) }

  // Only a remint gives an issue other silver or a fresh reputation, and never one that's in use.
  claim order is :remint(_, _) or realm.is_no_more_deceived_than(old realm)
  claim if order is :remint(_, _) { spares_issues_in_use(old realm, realm) }

  // No order alters the accounts, or what the next one starts from.
  claim realm.accounts == (old realm).accounts
    and realm.closing_silver == (old realm).closing_silver
    and realm.offerings == (old realm).offerings
    and realm.inherited == (old realm).inherited
    and realm.coinage.opening == (old realm).coinage.opening

  // Only a proclamation that's made uses up the year's one.
  claim if order is :proclaim(year, face) { succeeds == may_proclaim(old realm, year, face) }
  claim realm.has_proclaimed
    == ((old realm).has_proclaimed or (succeeds and order is :proclaim(_, _)))

  // A coin's value changes only when its own issue is proclaimed, and then to what was ordered.
  claim every id, issue in (old realm).coinage.issues {
    realm.coinage.issues[id].face == match order {
      :proclaim(year, face) if succeeds and year == issue.year => face
      else => issue.face
    }
  }

  // No order sets a price or ends the year. Only wages clear the debt, and only masons mend leaks.
  claim realm.year == (old realm).year and every estate: Estate {
    realm.people[Int(estate)].price == (old realm).people[Int(estate)].price
  }

  claim order is :pay(_) or realm.wages_owed == (old realm).wages_owed
  claim order is :repair(_) or realm.leaks == (old realm).leaks

  // Only an order to build touches the cathedral, and what it lays is paid for.
  claim order is :build(_) or realm.cathedral == (old realm).cathedral
  claim if order is :build(_) { has_paid_for_courses(old realm, realm) }

  // The king pays by the truth, and only a recall moves coins in any other way.
  claim never uses coinage.Coinage.move except [payments.pay, recall.Plan.carry_out]
  claim before payments.pay(_, beliefs, from, _, _, _) { (old realm).is_believed_at(from, beliefs) }

  match order {
    :mint(grains, coins) => mint(edit realm, grains, coins) catch why { fail Refusal.mint(why) }
    :remint(grains, coins) => remint(edit realm, grains, coins) catch why {
      fail Refusal.remint(why)
    }
    :melt(year, coins) => melt(edit realm, year, coins) catch why { fail Refusal.melt(why) }
    :melt_all => melt_all(edit realm) catch why { fail Refusal.melt(why) }
    :pay(halfpence) => pay_wages(edit realm, halfpence) catch why { fail Refusal.pay(why) }
    :repair(leaks) => repair(edit realm, leaks) catch why { fail Refusal.repair(why) }
    :build(courses) => build(edit realm, courses) catch why { fail Refusal.build(why) }
    :proclaim(year, face) => proclaim(edit realm, year, face) catch why {
      fail Refusal.proclaim(why)
    }
    :recall(year) => recall(edit realm, year) catch why { fail Refusal.recall(why) }
  }
}
