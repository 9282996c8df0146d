// A recall is a recoinage: the old coins are melted, and their owners are given new ones of the
// same proclaimed value.
import ./estates { Estate }
import ./opinion { Belief }
import ./realm { Realm }

const wariness = 75  // The percentage of their error about the new coin that a recall corrects.
const bailiff_anger = 15  // For having their houses searched, besides what they lose.

// How one estate meets a recall.
data Response {
  estate: Estate,
  belief: Belief,  // In the new coin, after a close look.
  is_willing: Bool,
  from_purse: Size,
  from_hoard: Size,
  hidden: Size,
  replacements: Size,
  believed_loss: Size,  // In halfpence.
}

// People look hard at what they're offered. Those who think it no worse bring everything, even out
// of the ground. From the others the bailiffs get half of what's in their purses, and the rest is
// buried.
fn respond(realm: Realm, estate: Estate, old_id: Size, new_id: Size) -> Response {
  recalled = realm.coinage.issues[old_id]
  new = realm.coinage.issues[new_id]
  belief = opinion.learn(realm.folk(estate).beliefs[new_id], new.grains, wariness)
  given = opinion.worth(realm.folk(estate).beliefs[old_id], recalled.face)
  offered = opinion.worth(belief, new.face)
  is_willing = offered >= given

  in_purse = recalled.at(:purse(estate))
  from_purse = if is_willing { in_purse } else { in_purse / 2 }
  from_hoard = if is_willing { recalled.at(:hoard(estate)) } else { 0 }
  value = (from_purse + from_hoard) * recalled.face
  Response {
    estate,
    belief,
    is_willing,
    from_purse,
    from_hoard,
    hidden: in_purse - from_purse,
    replacements: value.ceil_div(new.face),
    believed_loss: value * max(given - offered, 0) / given,
  }
}

// What a recall would come to, so that it can be refused before anything has moved.
pub type Plan { old_id: Size, new_id: Size, responses: List<Response> }

pub fn plan(realm: Realm, old_id: Size, new_id: Size) -> Plan {
  Plan {
    old_id,
    new_id,
    responses: Estate.all.map(estate => respond(realm, estate, old_id, new_id)),
  }
}

pub fn Plan.handed_in(self) -> Size { @responses.sum(each => each.from_purse + each.from_hoard) }
pub fn Plan.hidden(self) -> Size { @responses.sum(each => each.hidden) }
pub fn Plan.replacements(self) -> Size { @responses.sum(each => each.replacements) }

// The grains of bullion that the crown would still need, after it has used the recalled silver, its
// own bullion and the new coins in its treasury.
pub fn Plan.shortfall(self, realm: Realm) -> Size {
  new = realm.coinage.issues[@new_id]
  needed = (@replacements() - new.at(:treasury)) * new.grains
  max(needed - realm.coinage.bullion - @handed_in() * realm.coinage.issues[@old_id].grains, 0)
}

pub fn Plan.carry_out(self, edit realm: Realm) {
  require @shortfall(realm) == 0

  for response in @responses {
    estate = response.estate
    realm.folk(estate).beliefs[@new_id] = response.belief
    realm.resent(estate, :recall, response.believed_loss, fury: 100)
    if not response.is_willing and response.from_purse > 0 {
      realm.provoke(estate, :recall, bailiff_anger)
    }

    realm.coinage.move(@old_id, response.from_purse, :purse(estate), :treasury, :recall)
    realm.coinage.move(@old_id, response.from_hoard, :hoard(estate), :treasury, :recall)
    realm.coinage.move(@old_id, response.hidden, :purse(estate), :hoard(estate), :saving)
  }

  realm.coinage.melt(@old_id, @handed_in())
  enough_for = realm.coinage.bullion / realm.coinage.issues[@new_id].grains
  realm.coinage.strike(@new_id, min(@replacements(), enough_for))
  for response in @responses {
    realm.coinage.move(@new_id, response.replacements, :treasury, :purse(response.estate), :recall)
  }
}
