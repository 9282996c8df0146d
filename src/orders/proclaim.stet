// The order to proclaim what an issue's coins are worth.
import ../coinage { Face }
import ../estates { Estate }
import ../realm { Realm }
import ./deed { Deed }

const proclamation_fury = 250  // The anger of an estate that lost all its money's value this way.

pub type Refusal = no_such_issue | same_face(face: Face) | already_proclaimed

// Crying a coin down robs its holders at once. Crying it up is paid for later, in prices.
pub fn proclaim(edit realm: Realm, year: Size, face: Face) -> Deed {
  claim realm.is_no_more_deceived_than(old realm)
  claim succeeds == may_proclaim(old realm, year, face)

  id = realm.issue_of(year) else fail Refusal.no_such_issue
  issue = realm.coinage.issues[id]
  if face == issue.face { fail Refusal.same_face(face) }
  if realm.has_proclaimed { fail Refusal.already_proclaimed }

  for estate in Estate.all {
    held = issue.at(:purse(estate)) + issue.at(:hoard(estate))
    realm.resent(estate, :proclamation, held * max(issue.face - face, 0), proclamation_fury)
  }

  realm.coinage.proclaim(id, face)
  realm.has_proclaimed = true
  :proclaimed(year, face, issue.grains)
}

// A proclamation has to be the year's first, and to give a real issue a new value.
pub spec fn may_proclaim(realm: Realm, year: Size, face: Face) -> Bool {
  not realm.has_proclaimed
    and realm.issue_of(year) is some(id)
    and realm.coinage.issues[id].face != face
}
