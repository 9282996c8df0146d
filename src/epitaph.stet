// How history remembers the king.
import ./cathedral { Part }
import ./coinage { Issue, full_weight, penny }
import ./estates { Estate }
import ./realm { Realm }
import ./wording { paragraph, tenths }
import ./year { Ending, fatal_anger, fatal_leaks }

pub const coin_points = 40
pub const roof_points = 15
pub const peace_points = 15
pub const full_score = coin_points + roof_points + peace_points + Part.spire.courses

// Coins that are buried or abroad aren't in use.
spec fn in_use(issue: Issue) -> Int {
  issue.at(:treasury)
    + issue.at(:purse(:farmers))
    + issue.at(:purse(:merchants))
    + issue.at(:purse(:soldiers))
}

// A coin that's cried down counts as honest at best, so its surplus can't make up for bad coins.
fn judged_grains(issue: Issue) -> Int {
  claim result == min(issue.grains, 12 * issue.face)

  min(issue.grains, full_weight * issue.face / penny)
}

// The silver that history finds in 1d of the money that's in use, in tenths of a grain.
fn standard(realm: Realm) -> Int {
  spec halfpence = realm.coinage.issues.sum(issue => in_use(issue) * issue.face)
  spec grains = realm.coinage.issues.sum(issue => in_use(issue) * judged_grains(issue))
  claim result == if halfpence == 0 { 0 } else { 20 * grains / halfpence }

  // No proclamation makes the money seem better than honest pennies.
  claim result <= 240

  places = Estate.all.map(estate => coinage.Place.purse(estate)) + [coinage.Place.treasury]
  value = places.sum(place => realm.coinage.value_at(place))
  silver = places.sum(place => {
    realm.coinage.issues.sum(issue => issue.at(place) * judged_grains(issue))
  })

  proof adds_up_in_use(realm.coinage.issues)
  prove value == halfpence
  prove silver == grains
  proof is_honest_at_best(realm.coinage.issues)
  if value == 0 { 0 } else { 10 * penny * silver / value }
}

proof fn is_honest_at_best(issues: [Issue]) {
  claim issues.sum(issue => in_use(issue) * judged_grains(issue))
    <= 12 * issues.sum(issue => in_use(issue) * issue.face)

  if issues.size > 0 { is_honest_at_best(issues[..issues.size - 1]) }
}

proof fn adds_up_in_use(issues: [Issue]) {
  claim issues.sum(issue => in_use(issue) * issue.face)
    == issues.sum(issue => issue.at(:treasury) * issue.face)
      + issues.sum(issue => issue.at(:purse(:farmers)) * issue.face)
      + issues.sum(issue => issue.at(:purse(:merchants)) * issue.face)
      + issues.sum(issue => issue.at(:purse(:soldiers)) * issue.face)
  claim issues.sum(issue => in_use(issue) * judged_grains(issue))
    == issues.sum(issue => issue.at(:treasury) * judged_grains(issue))
      + issues.sum(issue => issue.at(:purse(:farmers)) * judged_grains(issue))
      + issues.sum(issue => issue.at(:purse(:merchants)) * judged_grains(issue))
      + issues.sum(issue => issue.at(:purse(:soldiers)) * judged_grains(issue))
}

// What it takes to be remembered as sound, dry and loved.
const sound_standard = 210  // At least this many tenths of a grain for each 1d.
const damp_leaks = 10       // Fewer leaks than this.
const unloved_anger = 30    // Less anger than this, on average over the estates.

table epithet(is_sound: Bool, is_dry: Bool, is_loved: Bool) -> Str {
  true  | true  | true  => "the Sterling"
  true  | true  | false => "the Stern"
  true  | false | true  => "the Honest and Damp"
  true  | false | false => "the Threadbare"
  false | true  | true  => "the Artful"
  false | true  | false => "Coppernose"
  false | false | true  => "the Forgiven"
  false | false | false => "the Bad Penny"
}

fn judgment(realm: Realm) -> Text {
  anger = realm.people.sum(folk => folk.anger) / realm.people.size
  coin = coin_points * standard(realm) / (10 * full_weight)
  roof = roof_points * (fatal_leaks - realm.leaks) / fatal_leaks
  peace = peace_points * (fatal_anger - anger) / fatal_anger
  courses = realm.cathedral.courses
  name = if realm.cathedral.has(:spire) {
    "the Builder"
  } else {
    epithet(standard(realm) >= sound_standard, realm.leaks < damp_leaks, anger < unloved_anger)
  }

  "You die in your bed, and the chroniclers call you Osric {name}. They give you "
    + "{coin} of {coin_points} for the coin, {roof} of {roof_points} for the roof, "
    + "{peace} of {peace_points} for the peace and {courses} of {Part.spire.courses} for the "
    + "cathedral: {coin + roof + peace + courses} in all."
}

pub fn write(realm: Realm, ending: Ending) -> Text {
  fate = match ending {
    :old_age => judgment(realm)
    :roof_fell => "The roof comes down during dinner. You are remembered as Osric the Flat."
    :uprising(:farmers) =>
      "The farmers come with pitchforks, and pelt you out of the realm with your own pennies."
    :uprising(:merchants) =>
      "The merchants send for your cousin, whose credit is better. You are not consulted."
    :uprising(:soldiers) =>
      "The soldiers mutiny, and sell you abroad. The buyer insists on weighing you."
  }

  legacy =
    "You found {full_weight} grains of silver in a penny, and leave {tenths(standard(realm))}."
  "===== The reign ends in year {realm.year} =====\n{paragraph(fate)}\n{legacy}"
}
