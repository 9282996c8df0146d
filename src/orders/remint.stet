// The order to remint, which puts right a slip at the mint before any of its pennies is spent.
import ../coinage { Grains }
import ../estates { Estate }
import ../realm { Realm }
import ./deed { Deed }

pub type Refusal =
  | no_dies_to_recut
  | same_silver(grains: Grains)
  | already_spent(coins: Size)
  | too_little_once_melted(enough_for: Size)

// Melts this year's pennies, and strikes them again with other silver.
pub fn remint(edit realm: Realm, grains: Grains, wanted: Size?) -> Deed {
  claim spares_issues_in_use(old realm, realm)
  spec was = (old realm).coinage
  claim succeeds
    == ((old realm).issue_of((old realm).year) is some(id)
      and was.issues[id].grains != grains
      and was.issues[id].within(:anywhere) == was.issues[id].at(:treasury)
      and (wanted else 0) * grains
        <= was.bullion + was.issues[id].at(:treasury) * was.issues[id].grains)

  // All the old pennies go into the pot, and the new ones are as ordered, with the same name and
  // value.
  claim if succeeds and (old realm).issue_of((old realm).year) is some(id) {
    melted = was.issues[id].at(:treasury)
    silver = was.bullion + melted * was.issues[id].grains
    new = realm.coinage.issues[id]
    new.year == was.issues[id].year
      and new.face == was.issues[id].face
      and new.grains == grains
      and new.at(:treasury) == (wanted else silver / grains)
      and realm.coinage.bullion == silver - new.at(:treasury) * grains
      and result == :reminted(melted, new.at(:treasury), grains)
  }

  claim every estate: Estate {
    realm.people[Int(estate)].anger == (old realm).people[Int(estate)].anger
  }

  id = realm.issue_of(realm.year) else fail Refusal.no_dies_to_recut
  if remint_obstacle(realm, id, grains, wanted) is some(refusal) { fail refusal }

  melted = realm.coinage.issues[id].at(:treasury)
  coins = wanted else most_reminted(realm, id, grains)
  realm.coinage.melt(id, melted)
  judge_afresh(edit realm, id, grains)
  realm.coinage.recut_dies(id, grains)
  realm.coinage.strike(id, coins)
  :reminted(melted, coins, grains)
}

// Everyone forgets what they thought of an issue, and takes it for a new penny.
fn judge_afresh(edit realm: Realm, id: Size, grains: Grains) {
  claim every estate: Estate {
    was = (old realm).people[Int(estate)].beliefs
    now = realm.people[Int(estate)].beliefs
    id < was.size
      and now.size == was.size
      and now == was.with_item_at(id, now[id])
      and (old realm).is_first_guess(estate, grains, now[id])
  }

  for estate in Estate.all {
    realm.folk(estate).beliefs[id] = realm.first_guess(estate, grains)
  }
}

// Why this year's issue, `id`, can't be reminted as ordered, or none if it can.
pub fn remint_obstacle(realm: Realm, id: Size, grains: Grains, wanted: Size?) -> Refusal? {
  issue = realm.coinage.issues[id]
  if issue.grains == grains { return :same_silver(grains) }

  // An issue has one weight, so new dies would change the silver in any coin that isn't melted.
  if issue.outside_treasury() > 0 { return :already_spent(issue.outside_treasury()) }

  enough_for = most_reminted(realm, id, grains)
  if wanted is some(coins) and coins > enough_for { return :too_little_once_melted(enough_for) }
  none
}

// How many pennies the bullion would make, with the treasury's coins of one issue melted into it.
fn most_reminted(realm: Realm, id: Size, grains: Grains) -> Size {
  issue = realm.coinage.issues[id]
  (realm.coinage.bullion + issue.at(:treasury) * issue.grains) / grains
}

// Whether every issue that's of another year, or has a coin outside the treasury, is just as it
// was, and so is what people believe of it.
pub spec fn spares_issues_in_use(before: Realm, after: Realm) -> Bool {
  after.coinage.issues.size == before.coinage.issues.size
    and every id, issue in before.coinage.issues {
      if issue.year != before.year or issue.within(:anywhere) > issue.at(:treasury) {
        after.coinage.issues[id] == issue and every estate: Estate {
          after.people[Int(estate)].beliefs.get(id) == before.people[Int(estate)].beliefs.get(id)
        }
      }
    }
}
