// How history remembers the king.
import ./cathedral { Part }
import ./coinage { Issue, full_weight, penny }
import ./estates { Estate }
import ./realm { Realm }
import ./wording { paragraph, tenths }
import ./year { Ending, fatal_anger, fatal_leaks }

const coin_points = 40
const roof_points = 15
const peace_points = 15
const full_score = coin_points + roof_points + peace_points + Part.spire.courses

pub const score_rule = "If you survive, history scores you out of {full_score}: {coin_points} for "
  + "the coin, {roof_points} for the roof, {peace_points} for the peace and {Part.spire.courses} "
  + "for the cathedral, at one for each standing course."

// Coins that are buried or abroad aren't in use.
spec fn in_use(issue: Issue) -> Int {
  issue.at(:treasury)
    + issue.at(:purse(:farmers))
    + issue.at(:purse(:merchants))
    + issue.at(:purse(:soldiers))
}

// The real silver in 1d of the money that's in use, in tenths of a grain. Hoards don't count.
fn standard(realm: Realm) -> Int {
  spec halfpence = realm.coinage.issues.sum(issue => in_use(issue) * issue.face)
  spec grains = realm.coinage.issues.sum(issue => in_use(issue) * issue.grains)
  claim result == if halfpence == 0 { 0 } else { 20 * grains / halfpence }

  // No proclamation makes the money seem better than honest pennies.
  claim result <= 240

  places = Estate.all.map(estate => coinage.Place.purse(estate)) + [coinage.Place.treasury]
  value = places.sum(place => realm.coinage.value_at(place))
  silver = places.sum(place => realm.coinage.silver_at(place))
  proof adds_up_in_use(realm.coinage.issues)
  prove value == halfpence
  prove silver == grains
  if value == 0 { 0 } else { 10 * penny * silver / value }
}

proof fn adds_up_in_use(issues: [Issue]) {
  claim issues.sum(issue => in_use(issue) * issue.face)
    == issues.sum(issue => issue.at(:treasury) * issue.face)
      + issues.sum(issue => issue.at(:purse(:farmers)) * issue.face)
      + issues.sum(issue => issue.at(:purse(:merchants)) * issue.face)
      + issues.sum(issue => issue.at(:purse(:soldiers)) * issue.face)
  claim issues.sum(issue => in_use(issue) * issue.grains)
    == issues.sum(issue => issue.at(:treasury) * issue.grains)
      + issues.sum(issue => issue.at(:purse(:farmers)) * issue.grains)
      + issues.sum(issue => issue.at(:purse(:merchants)) * issue.grains)
      + issues.sum(issue => issue.at(:purse(:soldiers)) * issue.grains)
}

table epithet(is_sound: Bool, is_dry: Bool, is_loved: Bool) -> Str {
  true  | true  | true  => "the Sterling"
  true  | true  | false => "the Stern"
  true  | false | true  => "the Honest and Damp"
  true  | false | false => "the Threadbare"
  false | true  | true  => "the Artful"
  false | true  | false => "Coppernose"
  false | false | true  => "the Forgiven"
  false | false | false => "the Bad Penny"
}

// Crying the coin down can put more than 24 grains in 1d, which earns nothing extra.
fn judgment(realm: Realm) -> Text {
  anger = realm.people.sum(folk => folk.anger) / realm.people.size
  coin = coin_points * min(standard(realm), 10 * full_weight) / (10 * full_weight)
  roof = roof_points * (fatal_leaks - realm.leaks) / fatal_leaks
  peace = peace_points * (fatal_anger - anger) / fatal_anger
  courses = realm.cathedral.courses
  name = if realm.cathedral.has(:spire) {
    "the Builder"
  } else {
    epithet(standard(realm) >= 210, realm.leaks < 10, anger < 30)
  }

  "You die in your bed, and the chroniclers call you Osric {name}. They give you "
    + "{coin} of {coin_points} for the coin, {roof} of {roof_points} for the roof, "
    + "{peace} of {peace_points} for the peace and {courses} of {Part.spire.courses} for the "
    + "cathedral: {coin + roof + peace + courses} in all."
}

pub fn write(realm: Realm, ending: Ending) -> Text {
  fate = match ending {
    :old_age => judgment(realm)
    :roof_fell => "The roof comes down during dinner. You are remembered as Osric the Flat."
    :uprising(:farmers) =>
      "The farmers come with pitchforks, and pelt you out of the realm with your own pennies."
    :uprising(:merchants) =>
      "The merchants send for your cousin, whose credit is better. You are not consulted."
    :uprising(:soldiers) =>
      "The soldiers mutiny, and sell you abroad. The buyer insists on weighing you."
  }

  legacy =
    "You found {full_weight} grains of silver in a penny, and leave {tenths(standard(realm))}."
  "===== The reign ends in year {realm.year} =====\n{paragraph(fate)}\n{legacy}"
}
