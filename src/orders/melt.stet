// The orders to melt, which turn the treasury's coins back into bullion.
import ../realm { Realm }
import ./deed { Deed }

pub type Refusal = no_such_issue | too_few_coins(held: Size)

pub fn melt(edit realm: Realm, year: Size, wanted: Size?) -> Deed {
  spec was = (old realm).coinage
  claim succeeds
    == ((old realm).issue_of(year) is some(id)
      and max(wanted else 1, 1) <= was.issues[id].at(:treasury))

  // Just the coins that were ordered go into the pot.
  claim if succeeds and (old realm).issue_of(year) is some(id) {
    held = was.issues[id].at(:treasury)
    realm.coinage.issues[id].at(:treasury) == held - (wanted else held)
      and realm.coinage.bullion == was.bullion + (wanted else held) * was.issues[id].grains
  }

  id = realm.issue_of(year) else fail Refusal.no_such_issue
  held = realm.coinage.issues[id].at(:treasury)
  coins = wanted else held
  if coins > held or held == 0 { fail Refusal.too_few_coins(held) }

  realm.coinage.melt(id, coins)
  :melted(coins, coins * realm.coinage.issues[id].grains)
}

pub fn melt_all(edit realm: Realm) -> Deed {
  claim realm.is_no_more_deceived_than(old realm)
  claim succeeds == any issue in (old realm).coinage.issues { issue.at(:treasury) > 0 }
  claim every issue in realm.coinage.issues { issue.at(:treasury) == 0 }

  held = realm.coinage.issues.map(issue => issue.at(:treasury))
  if held.sum() == 0 { fail Refusal.too_few_coins(0) }

  grains = realm.coinage.silver_at(:treasury)
  for id, coins in held {
    invariant realm.coinage.issues.size == held.size
      and every other, issue in realm.coinage.issues {
        issue.at(:treasury) == if other < id { 0 } else { held[other] }
      }

    realm.coinage.melt(id, coins)
  }

  :melted(held.sum(), grains)
}
