// The order to pay the soldiers' wages.
import ../payments
import ../realm { Realm }
import ../treasury { pay_from_treasury }
import ./deed { Deed }

pub type Refusal = more_than_owed(halfpence: Size) | cannot_afford(halfpence: Size)

pub fn pay_wages(edit realm: Realm, wanted: Size?) -> Deed {
  spec most = min((old realm).wages_owed, (old realm).coinage.value_at(:treasury))
  claim succeeds == ((old realm).wages_owed > 0 and (wanted else 1) <= most)

  // The soldiers get what was ordered, to within a coin, and the debt falls by just that.
  claim if succeeds {
    paid =
      payments.value_gained((old realm).coinage.issues, realm.coinage.issues, :purse(:soldiers))
    (wanted else most) <= paid < (wanted else most) + 4
      and realm.wages_owed == max((old realm).wages_owed - paid, 0)
  }

  owed = realm.wages_owed
  funds = realm.coinage.value_at(:treasury)
  due = wanted else if funds == 0 { owed } else { min(owed, funds) }
  if owed == 0 or due > owed { fail Refusal.more_than_owed(owed) }
  if due > funds { fail Refusal.cannot_afford(due) }

  paid = pay_from_treasury(edit realm, :soldiers, due)
  realm.wages_owed = max(owed - paid, 0)
  :paid(paid)
}
