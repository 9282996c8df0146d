// The order to repair the castle's roof.
import ../payments
import ../realm { Realm }
import ../treasury { pay_from_treasury }
import ./deed { Deed }

pub type Refusal = too_few_leaks(leaks: Size) | cannot_afford(halfpence: Size)

pub fn repair(edit realm: Realm, wanted: Size?) -> Deed {
  spec price = (old realm).repair_cost()
  claim succeeds
    == ((wanted else 1) <= (old realm).leaks
      and (wanted else 1) * price <= (old realm).coinage.value_at(:treasury))

  // The masons mend as many leaks as were ordered, or else as many as they can be paid for.
  spec most = min((old realm).leaks, (old realm).coinage.value_at(:treasury) / price)
  claim if succeeds { realm.leaks == (old realm).leaks - (wanted else most) }

  // The merchants are paid for every leak that's mended, to within a coin.
  claim ((old realm).leaks - realm.leaks) * price
    <= payments.value_gained((old realm).coinage.issues, realm.coinage.issues, :purse(:merchants))
    < ((old realm).leaks - realm.leaks) * price + 4

  each_leak = realm.repair_cost()
  funds = realm.coinage.value_at(:treasury)
  leaks = wanted else max(min(realm.leaks, funds / each_leak), 1)
  if leaks > realm.leaks { fail Refusal.too_few_leaks(realm.leaks) }
  if leaks * each_leak > funds { fail Refusal.cannot_afford(leaks * each_leak) }

  realm.leaks -= leaks
  :repaired(leaks, pay_from_treasury(edit realm, :merchants, leaks * each_leak))
}
