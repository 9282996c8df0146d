// What the king is told while he gives his orders.
import unicode
import ./account
import ./cathedral { Part, yearly_courses }
import ./coinage { Grains, Issue, penny }
import ./crown { Refusal }
import ./estates { Estate }
import ./fortune
import ./orders/deed { Deed }
import ./realm { Realm }
import ./wording { issue_name, money, paragraph, pennies, tenths, wrap }
import ./year { reign_years }

pub fn situation(realm: Realm) -> Text {
  [
    "===== Year {realm.year} of {reign_years} =====",
    fortune.omen(realm.fortune()),
    treasury(realm),
    roof(realm),
    building_site(realm),
    wages(realm),
    people(realm),
    "Your orders, sire? (help lists them, and next ends the year)",
  ].join("\n")
}

table drip(leaks: Size) -> Str {
  0       => "The castle is dry."
  1..=4   => "There's a bucket in the chapel."
  5..=9   => "It drips in the soup."
  10..=14 => "The queen sleeps under an oilcloth."
  15..=19 => "Ducks have settled in the great hall."
  else    => "The rafters groan all night."
}

fn roof(realm: Realm) -> Text {
  "Roof: {realm.leaks.with_noun("leak")}, at {money(realm.repair_cost())} each. {drip(realm.leaks)}"
}

table progress(courses: Size) -> Str {
  0       => "The bishop has a field, some pegs and a ball of string."
  1..=4   => "The walls would stop a sheep, if it weren't determined."
  5..=9   => "The choir sings indoors, and the congregation listens from outside."
  10..=14 => "The saint's bones wait under the bishop's bed."
  15..=22 => "The saint has moved in, and the innkeepers speak well of him."
  23..=29 => "Sailors have begun to steer by the scaffolding."
  else    => "The weathercock can see three kingdoms."
}

fn building_site(realm: Realm) -> Text {
  work = realm.cathedral
  outlook = if work.next_part() is some(part) {
    "The {part.name} is finished at {part.courses}.\n"
      + "  A course costs {money(realm.carting_cost() + realm.stone_cost())}, "
      + "and {work.allowance()} more may be laid this year."
  } else {
    "The spire is finished, and no more may be laid."
  }

  "Cathedral: {work.courses.with_noun("course")}. {outlook}\n  {progress(work.courses)}"
}

pub fn fallen_course(realm: Realm) -> Text {
  "No stone was laid all year. A course of the cathedral falls, leaving {realm.cathedral.courses}."
}

fn wages(realm: Realm) -> Text {
  arrears = realm.wages_owed - realm.wages()
  overdue = if arrears > 0 { ", including {money(arrears)} of arrears" } else { "" }
  "Wages: {money(realm.wages_owed)} owed{overdue}."
}

table mood(anger: Size) -> Str {
  0..=14  => "content"
  15..=39 => "grumbling"
  40..=69 => "angry"
  else    => "near revolt"
}

const mood_columns = 53  // What's left of 80, after an estate's title, prices and anger.

pub fn people(realm: Realm) -> Text {
  var rows: List<List<Text>> = [["", "Prices", "Anger"]]
  for estate in Estate.all {
    folk = realm.folk(estate)
    causes = folk.grievances.map((grievance, anger) => "{grievance.words} +{anger}")
    why = if causes.is_empty() { "" } else { " ({causes.join(", ")})" }
    lines = wrap("{mood(folk.anger)}{why}", mood_columns)
    rows.push([estate.title, "{folk.price}%", "{folk.anger}", lines[0]])
    for line in lines[1..] { rows.push(["", "", "", line]) }
  }

  unicode.format_table(rows, [:left, :right, :right]).trim_end()
}

fn stack(issue: Issue) -> Text {
  proclaimed = if issue.face == penny { "" } else { " at {money(issue.face)}" }
  "{issue.at(:treasury).with_commas()} {issue_name(issue.year)} ({issue.grains}gr{proclaimed})"
}

fn treasury(realm: Realm) -> Text {
  stacks = realm.coinage.issues.filter(issue => issue.at(:treasury) > 0).map(issue => stack(issue))
  contents = if stacks.is_empty() { "" } else { ", as {stacks.join(", ")}" }
  paragraph("Treasury: {money(realm.coinage.value_at(:treasury))}{contents}.")
    + "\nBullion: {realm.coinage.bullion.with_noun("grain")}."
}

table consecration(part: Part) -> Str {
  :choir  => "The choir is finished, and the plate will go round from this year on."
  :shrine => "The shrine is finished, and pilgrims will come from this year on."
  :spire  => "The spire is finished, and with it the cathedral."
}

// Says what was done, what the crown has left, and how the people took an order that touches them.
pub fn confirm(deed: Deed, realm: Realm) -> Text {
  done = match deed {
    :minted(0, grains) => "The dies are cut for {grains.with_noun("grain")}, but nothing is struck."
    :minted(coins, grains) => "The mint strikes {pennies(coins)} of {grains.with_noun("grain")}."
    :reminted(melted, 0, grains) => "The mint melts {pennies(melted)}, and strikes none. "
      + "The dies are cut for {grains.with_noun("grain")}."
    :reminted(melted, struck, grains) => "The mint melts {pennies(melted)}, "
      + "and strikes {pennies(struck)} of {grains.with_noun("grain")}."
    :melted(coins, grains) => "You melt {pennies(coins)} down to {grains.with_noun("grain")}."
    :paid(halfpence) =>
      "The soldiers take {money(halfpence)}, and are owed {money(realm.wages_owed)}."
    :repaired(leaks, halfpence) =>
      "The masons mend {leaks.with_noun("leak")} for {money(halfpence)}, leaving {realm.leaks}."
    :built(courses, halfpence, finished, has_stopped_short) => {
      news = if finished is some(part) { " {consecration(part)}" } else { "" }
      hint = if has_stopped_short { " Type build again to lay more." } else { "" }
      "The masons lay {courses.with_noun("course")} for {money(halfpence)}, making "
        + "{realm.cathedral.courses}.{news}{hint}"
    }
    :proclaimed(year, face, grains) =>
      "The heralds cry the {issue_name(year)} penny at {money(face)}. "
        + "It still holds {grains.with_noun("grain")}."
    :recalled(handed_in, replacements, missing, has_buried) => {
      digging = if has_buried { ", and the gardens look freshly dug" } else { "" }
      bailiffs = if missing > 0 {
        " Another {pennies(missing)} can't be found{digging}."
      } else {
        ""
      }

      "The mint takes in {pennies(handed_in)}, and gives back {replacements.with_commas()} of "
        + "this year's.{bailiffs}"
    }
  }

  coin = money(realm.coinage.value_at(:treasury))
  left = "  (Treasury {coin}, bullion {realm.coinage.bullion.with_noun("grain")}.)"
  reaction = if deed is :recalled(_, _, _, _) | :proclaimed(_, _, _) {
    "\n{people(realm)}"
  } else {
    ""
  }

  "{paragraph(done)}\n{left}{reaction}"
}

const never_struck = "No such issue was ever struck."

fn dies_are_cut(grains: Grains, can_remint: Bool) -> Text {
  hint = if can_remint {
    " To melt this year's pennies and start afresh, type remint in place of mint."
  } else {
    ""
  }

  "This year's dies are already cut for {grains.with_noun("grain")}.{hint}"
}

pub fn refuse(refusal: Refusal) -> Text {
  paragraph(match refusal {
    :melt(:no_such_issue) | :proclaim(:no_such_issue) | :recall(:no_such_issue) => never_struck
    :mint(:dies_already_cut(grains, can_remint)) => dies_are_cut(grains, can_remint)
    :mint(:too_little_bullion(enough_for)) => "There's only bullion for {pennies(enough_for)}."
    :remint(:no_dies_to_recut) => "No dies have been cut this year, so there's nothing to remint."
    :remint(:same_silver(grains)) => dies_are_cut(grains, can_remint: false)
    :remint(:already_spent(coins)) => "It's too late to recut the dies. You've paid out "
      + "{pennies(coins)} of this year's issue, and a coin keeps the silver that it was struck with."
    :remint(:too_little_once_melted(enough_for)) =>
      "Even with this year's issue melted, there's silver for only {pennies(enough_for)}."
    :melt(:too_few_coins(0)) => "The treasury has no such coins to melt."
    :melt(:too_few_coins(held)) => "The treasury has only {pennies(held)} of that issue."
    :pay(:more_than_owed(0)) => "The soldiers are paid up."
    :pay(:more_than_owed(halfpence)) => "The soldiers are owed only {money(halfpence)}."
    :repair(:too_few_leaks(0)) => "The roof doesn't leak."
    :repair(:too_few_leaks(leaks)) => "The roof has only {leaks.with_noun("leak")}."
    :build(:no_courses) => "An order to build is for at least one course."
    :build(:past_the_spire(0)) => "The cathedral is finished, and there's nothing more to build."
    :build(:past_the_spire(unbuilt)) => "The cathedral lacks only {unbuilt.with_noun("course")}."
    :build(:too_many_this_year(0)) =>
      "The masons have laid their {yearly_courses} courses for this year."
    :build(:too_many_this_year(allowance)) =>
      "The masons can lay only {allowance.with_noun("more course")} this year."
    :build(:merchants_short(left, due)) =>
      "The farmers give no change, so the merchants would get only "
        + "{money(left)} of their {money(due)}."
    :pay(:cannot_afford(due)) | :repair(:cannot_afford(due)) | :build(:cannot_afford(due)) =>
      "That takes {money(due)}, which is more than the treasury holds."
    :proclaim(:already_proclaimed) => "The heralds are hoarse. There's one proclamation a year."
    :proclaim(:same_face(face)) => "That issue already passes for {money(face)}."
    :recall(:no_issue_to_pay_with) => "A recall is paid in this year's pennies, so mint first. "
      + "To cut the dies alone, mint no coins: mint 22 0"
    :recall(:recalls_itself) =>
      "This year's pennies are what a recall is paid in. Name an older issue."
    :recall(:nothing_to_recall) => "Nobody will admit to having any."
    :recall(:cannot_replace(grains)) =>
      "To replace those coins, the mint needs another {grains.with_noun("grain")} of bullion."
  })
}

// The account of the year that ended last.
pub fn annual_account(realm: Realm) -> Text {
  proved require realm.accounts_add_up()

  last = realm.accounts.last() else return "The first account is drawn up when this year ends."
  lines = realm.accounts.filter(line => line.year == last.year)
  report = [
    "The account for year {last.year}, in coins:",
    account.by_issue(lines),
    realm.closing_silver.summary(),
    account.remarks(lines),
  ]

  (report + realm.offerings.map(offering => offering.summary())).join("\n")
}

// One issue's line from every account so far.
pub fn travels(realm: Realm, issue_year: Size) -> Text {
  proved require realm.accounts_add_up()

  if realm.issue_of(issue_year) is none { return never_struck }
  lines = realm.accounts.filter(line => line.issue_year == issue_year)
  if lines.is_empty() { return "No account has mentioned that issue yet." }
  "The travels of the {issue_name(issue_year)} pennies:\n{account.by_year(lines)}"
}

// What each issue passes for, what's in it, and what each estate believes is in it.
pub fn assay(realm: Realm) -> Text {
  var rows: List<List<Text>> = [["Issue", "Value", "Really"]]
  for estate in Estate.all { rows[0].push(estate.title) }
  for id, issue in realm.coinage.issues {
    facts = [issue_name(issue.year), money(issue.face), "{issue.grains}"]
    rows.push(facts + realm.people.map(folk => tenths(folk.beliefs[id])))
  }

  "The grains of silver in each coin, and what people take them to be:\n"
    + unicode.format_table(rows, [:left, :right, :right, :right, :right, :right]).trim_end()
}
