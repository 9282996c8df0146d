// How the king pays for wages, repairs and building.
import ./coinage
import ./estates { Estate }
import ./payments
import ./realm { Realm }

// The king knows what's in every coin, and he too spends the poorest first. Returns what he paid,
// which can be a little more than was due.
pub fn pay_from_treasury(edit realm: Realm, to: Estate, due: Size) -> Size {
  claim identical(realm, Realm { ..old realm, coinage: realm.coinage })
  claim result
    == payments.value_gained((old realm).coinage.issues, realm.coinage.issues, :purse(to))
  claim min(due, (old realm).coinage.value_at(:treasury)) <= result < due + 4
  claim if treasury_outlay(old realm, due) returns foretold { result == foretold }
  claim realm.coinage.value_at(:treasury) == (old realm).coinage.value_at(:treasury) - result
  claim coinage.only_moved((old realm).coinage.issues, realm.coinage.issues, :treasury, :purse(to))

  before = realm.coinage.value_at(:purse(to))
  known = payments.true_beliefs(realm.coinage)
  _ = payments.pay(edit realm.coinage, known, :treasury, :purse(to), due, :trade)
  realm.coinage.value_at(:purse(to)) - before
}

// What `pay_from_treasury` would pay for this debt.
pub fn treasury_outlay(realm: Realm, due: Size) -> Size {
  payments.outlay(realm.coinage.issues, payments.true_beliefs(realm.coinage), :treasury, due)
}
