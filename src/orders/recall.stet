// The order to recall an issue. It's a recoinage: the old coins are melted, and their owners are
// given new ones of the same proclaimed value.
import ../coinage { Issue }
import ../estates { Estate }
import ../opinion { Belief }
import ../realm { Realm }
import ./deed { Deed }

const wariness = 75  // The percentage of their error about the new coin that a recall corrects.
const bailiff_anger = 15  // For having their houses searched, besides what they lose.
const recall_fury = 100  // The anger of an estate that believed it had lost all its money this way.

pub type Refusal =
  | no_such_issue
  | no_issue_to_pay_with
  | recalls_itself
  | nothing_to_recall
  | cannot_replace(grains_short: Size)

pub fn recall(edit realm: Realm, year: Size) -> Deed {
  claim realm.is_no_more_deceived_than(old realm)
  claim if succeeds {
    (old realm).issue_of(year) is some(old_id)
      and (old realm).issue_of((old realm).year) is some(new_id)
      and every estate: Estate { was_recalled(old realm, realm, estate, old_id, new_id) }
  }

  // The king is told of every coin of that issue that's still at home, outside his treasury.
  claim if succeeds and (old realm).issue_of(year) is some(id) {
    left = realm.coinage.issues[id]
    result is :recalled(_, _, missing, _)
      and missing == left.within(:anywhere) - left.at(:abroad) - left.at(:treasury)
  }

  old_id = realm.issue_of(year) else fail Refusal.no_such_issue
  new_id = realm.issue_of(realm.year) else fail Refusal.no_issue_to_pay_with
  if old_id == new_id { fail Refusal.recalls_itself }

  plan = plan_recall(realm, old_id, new_id)
  if plan.handed_in() == 0 { fail Refusal.nothing_to_recall }
  if plan.shortfall(realm) > 0 { fail Refusal.cannot_replace(plan.shortfall(realm)) }

  plan.carry_out(edit realm)
  missing = Estate.all.sum(estate => realm.coinage.issues[old_id].at(:hoard(estate)))
  :recalled(plan.handed_in(), plan.replacements(), missing, has_buried: plan.hidden() > 0)
}

// Whether an estate has handed in what its own beliefs tell it to, and has had the proclaimed value
// of that back.
spec fn was_recalled(
  before: Realm,
  after: Realm,
  estate: Estate,
  old_id: Int,
  new_id: Int,
) -> Bool {
  recalled = before.coinage.issues[old_id]
  new = before.coinage.issues[new_id]
  old_belief = before.people[Int(estate)].beliefs[old_id]
  kept = kept_back(recalled, new, estate, old_belief, after.people[Int(estate)].beliefs[new_id])
  handed_in = recalled.at(:purse(estate)) + recalled.at(:hoard(estate)) - kept
  replacements = after.coinage.issues[new_id].at(:purse(estate)) - new.at(:purse(estate))
  after.coinage.issues[old_id].at(:purse(estate)) == 0
    and after.coinage.issues[old_id].at(:hoard(estate)) == kept
    and is_made_up(recalled, handed_in, new, replacements)
}

// How one estate meets a recall.
data Response {
  estate: Estate,
  belief: Belief,  // In the new coin, after a close look.
  is_willing: Bool,
  from_purse: Size,
  from_hoard: Size,
  hidden: Size,
  replacements: Size,
  believed_loss: Size,  // In halfpence.
}

// Whether the new coin is believed to be no worse than the old, for its proclaimed value.
spec fn seems_fair(recalled: Issue, new: Issue, old_belief: Int, new_belief: Int) -> Bool {
  new_belief * recalled.face >= old_belief * new.face
}

// The recalled coins that an estate keeps from the bailiffs, all of which end up buried.
spec fn kept_back(
  recalled: Issue,
  new: Issue,
  estate: Estate,
  old_belief: Int,
  new_belief: Int,
) -> Int {
  if seems_fair(recalled, new, old_belief, new_belief) { return 0 }
  recalled.at(:hoard(estate)) + (recalled.at(:purse(estate)) + 1) / 2
}

// Whether the new coins make up the proclaimed value of the old, by less than one coin too much.
spec fn is_made_up(recalled: Issue, handed_in: Int, new: Issue, replacements: Int) -> Bool {
  handed_in * recalled.face <= replacements * new.face < handed_in * recalled.face + new.face
}

// Whether a response is what the estate's own beliefs call for, whatever is really in the old coin.
spec fn follows_beliefs(response: Response, realm: Realm, old_id: Int, new_id: Int) -> Bool {
  estate = response.estate
  recalled = realm.coinage.issues.get(old_id) else return false
  new = realm.coinage.issues.get(new_id) else return false
  old_belief = realm.people[Int(estate)].beliefs.get(old_id) else return false
  handed_in = response.from_purse + response.from_hoard
  given = 12 * old_belief / recalled.face
  offered = 12 * response.belief / new.face
  response.is_willing == seems_fair(recalled, new, old_belief, response.belief)
    and response.from_purse + response.hidden == recalled.at(:purse(estate))
    and recalled.at(:hoard(estate)) - response.from_hoard + response.hidden
      == kept_back(recalled, new, estate, old_belief, response.belief)
    and is_made_up(recalled, handed_in, new, response.replacements)
    and response.believed_loss == handed_in * recalled.face * max(given - offered, 0) / given
}

// People look hard at what they're offered. Those who think it no worse bring everything, even out
// of the ground. From the others the bailiffs get half of what's in their purses, and the rest is
// buried.
fn respond(realm: Realm, estate: Estate, old_id: Size, new_id: Size) -> Response {
  claim old_id < realm.coinage.issues.size and new_id < realm.coinage.issues.size
  claim result.estate == estate and follows_beliefs(result, realm, old_id, new_id)

  recalled = realm.coinage.issues[old_id]
  new = realm.coinage.issues[new_id]
  belief = opinion.learn(realm.folk(estate).beliefs[new_id], new.grains, wariness)
  given = opinion.worth(realm.folk(estate).beliefs[old_id], recalled.face)
  offered = opinion.worth(belief, new.face)
  is_willing = offered >= given

  in_purse = recalled.at(:purse(estate))
  from_purse = if is_willing { in_purse } else { in_purse / 2 }
  from_hoard = if is_willing { recalled.at(:hoard(estate)) } else { 0 }
  value = (from_purse + from_hoard) * recalled.face
  Response {
    estate,
    belief,
    is_willing,
    from_purse,
    from_hoard,
    hidden: in_purse - from_purse,
    replacements: value.ceil_div(new.face),
    believed_loss: value * max(given - offered, 0) / given,
  }
}

// What a recall would come to, so that it can be refused before anything has moved.
pub type Plan { old_id: Size, new_id: Size, responses: List<Response> }
  claim @responses.size == 3 and every at, response in @responses { Int(response.estate) == at }

fn plan_recall(realm: Realm, old_id: Size, new_id: Size) -> Plan {
  claim result.old_id == old_id and result.new_id == new_id
  claim every response in result.responses { follows_beliefs(response, realm, old_id, new_id) }

  Plan {
    old_id,
    new_id,
    responses: Estate.all.map(estate => respond(realm, estate, old_id, new_id)),
  }
}

fn Plan.handed_in(self) -> Size { @responses.sum(each => each.from_purse + each.from_hoard) }
fn Plan.hidden(self) -> Size { @responses.sum(each => each.hidden) }
fn Plan.replacements(self) -> Size { @responses.sum(each => each.replacements) }

// The grains of bullion that the crown would still need, after it has used the recalled silver, its
// own bullion and the new coins in its treasury.
fn Plan.shortfall(self, realm: Realm) -> Size {
  new = realm.coinage.issues[@new_id]
  needed = (@replacements() - new.at(:treasury)) * new.grains
  max(needed - realm.coinage.bullion - @handed_in() * realm.coinage.issues[@old_id].grains, 0)
}

// Whether the crown has what an estate was to hand in, and the rest of its purse is buried.
spec fn has_handed_in(before: Issue, after: Issue, response: Response) -> Bool {
  estate = response.estate
  after.at(:purse(estate)) == before.at(:purse(estate)) - response.from_purse - response.hidden
    and after.at(:hoard(estate))
      == before.at(:hoard(estate)) - response.from_hoard + response.hidden
}

spec fn is_untouched(before: Issue, after: Issue, estate: Estate) -> Bool {
  after.at(:purse(estate)) == before.at(:purse(estate))
    and after.at(:hoard(estate)) == before.at(:hoard(estate))
}

spec fn has_looked(before: Realm, after: Realm, response: Response, new_id: Int) -> Bool {
  beliefs = before.people[Int(response.estate)].beliefs
  0 <= new_id < beliefs.size
    and after.people[Int(response.estate)].beliefs == beliefs.with_item_at(new_id, response.belief)
}

fn Plan.collect(self, edit realm: Realm, response: Response) {
  require @old_id != @new_id
    and @old_id < realm.coinage.issues.size
    and @new_id < realm.coinage.issues.size
  spec was = (old realm).coinage.issues
  claim realm.coinage.issues.size == was.size and realm.coinage.issues[@new_id] == was[@new_id]
  claim has_handed_in(was[@old_id], realm.coinage.issues[@old_id], response)
  claim has_looked(old realm, realm, response, @new_id)
  claim every other: Estate {
    other == response.estate
      or (is_untouched(was[@old_id], realm.coinage.issues[@old_id], other)
        and realm.people[Int(other)].beliefs == (old realm).people[Int(other)].beliefs)
  }

  estate = response.estate
  realm.folk(estate).beliefs[@new_id] = response.belief
  realm.resent(estate, :recall, response.believed_loss, recall_fury)
  if not response.is_willing and response.from_purse > 0 {
    realm.provoke(estate, :recall, bailiff_anger)
  }

  realm.coinage.move(@old_id, response.from_purse, :purse(estate), :treasury, :recall)
  realm.coinage.move(@old_id, response.from_hoard, :hoard(estate), :treasury, :recall)
  realm.coinage.move(@old_id, response.hidden, :purse(estate), :hoard(estate), :saving)
}

pub fn Plan.carry_out(self, edit realm: Realm) {
  require @shortfall(realm) == 0 and @old_id != @new_id
  spec was = (old realm).coinage.issues
  claim realm.coinage.issues.size == was.size and @old_id < was.size and @new_id < was.size
  claim every response in @responses {
    has_handed_in(was[@old_id], realm.coinage.issues[@old_id], response)
      and realm.coinage.issues[@new_id].at(:purse(response.estate))
        == was[@new_id].at(:purse(response.estate)) + response.replacements
      and has_looked(old realm, realm, response, @new_id)
  }

  for at, response in @responses {
    invariant realm.coinage.issues.size == was.size
      and realm.coinage.issues[@new_id] == was[@new_id]
    invariant every done in 0..at {
      has_handed_in(was[@old_id], realm.coinage.issues[@old_id], @responses[done])
        and has_looked(old realm, realm, @responses[done], @new_id)
    }

    invariant every later: Estate {
      Int(later) < at
        or (is_untouched(was[@old_id], realm.coinage.issues[@old_id], later)
          and realm.people[Int(later)].beliefs == (old realm).people[Int(later)].beliefs)
    }

    @collect(edit realm, response)
  }

  spec collected = realm.coinage.issues[@old_id]
  realm.coinage.melt(@old_id, @handed_in())
  enough_for = realm.coinage.bullion / realm.coinage.issues[@new_id].grains
  realm.coinage.strike(@new_id, min(@replacements(), enough_for))
  for at, response in @responses {
    invariant realm.coinage.issues.size == was.size
    invariant every estate: Estate {
      is_untouched(collected, realm.coinage.issues[@old_id], estate)
    }

    invariant every estate: Estate {
      realm.coinage.issues[@new_id].at(:purse(estate))
        == was[@new_id].at(:purse(estate))
          + if Int(estate) < at { @responses[Int(estate)].replacements } else { 0 }
    }

    realm.coinage.move(@new_id, response.replacements, :treasury, :purse(response.estate), :recall)
  }
}
