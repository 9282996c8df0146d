// The order to mint, which strikes bullion into this year's pennies.
import ../coinage { Grains }
import ../realm { Realm }
import ./deed { Deed }
import ./remint { remint_obstacle }

pub type Refusal =
  | dies_already_cut(grains: Grains, can_remint: Bool)
  | too_little_bullion(enough_for: Size)

// The year's first order to mint cuts its dies, and later ones have to fit them.
pub fn mint(edit realm: Realm, grains: Grains, wanted: Size?) -> Deed {
  claim realm.is_no_more_deceived_than(old realm)
  spec was = (old realm).coinage
  spec fits_dies =
    (old realm).issue_of((old realm).year) is not some(id) or was.issues[id].grains == grains
  claim succeeds == (fits_dies and (wanted else 0) * grains <= was.bullion)

  // This year's pennies hold the silver that was ordered.
  claim if succeeds {
    realm.coinage.bullion == was.bullion - (wanted else was.bullion / grains) * grains
      and any issue in realm.coinage.issues { issue.year == realm.year and issue.grains == grains }
  }

  existing = realm.issue_of(realm.year)
  if existing is some(id) and realm.coinage.issues[id].grains != grains {
    can_remint = remint_obstacle(realm, id, grains, wanted) is none
    fail Refusal.dies_already_cut(realm.coinage.issues[id].grains, can_remint)
  }

  enough_for = realm.coinage.bullion / grains
  coins = wanted else enough_for
  if coins > enough_for { fail Refusal.too_little_bullion(enough_for) }

  id = existing else realm.open_issue(grains)
  realm.coinage.strike(id, coins)
  :minted(coins, grains)
}
