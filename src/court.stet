// What the king is told while he gives his orders.
import ./account
import ./crown { Deed, Refusal }
import ./realm { Realm }
import ./wording { issue_name, money, paragraph, pennies }

pub fn situation(realm: Realm) -> Text {
  ["===== Year {realm.year} =====", treasury(realm)].join("\n")
}

fn treasury(realm: Realm) -> Text {
  stacks = realm.coinage.issues
    .filter(issue => issue.at(:treasury) > 0)
    .map(issue => "{issue.at(:treasury).with_commas()} {issue_name(issue.year)} ({issue.grains}gr)")
  contents = if stacks.is_empty() { "" } else { " in coin: {stacks.join(", ")}" }
  paragraph("Treasury: {money(realm.coinage.value_at(:treasury))}{contents}.")
    + "\nBullion: {realm.coinage.bullion.with_noun("grain")}."
}

// Says what was done, and what the crown has left.
pub fn confirm(deed: Deed, realm: Realm) -> Text {
  done = match deed {
    :minted(0, grains) => "The dies are cut for {grains.with_noun("grain")}, but nothing is struck."
    :minted(coins, grains) => "The mint strikes {pennies(coins)} of {grains.with_noun("grain")}."
    :melted(coins, grains) => "You melt {pennies(coins)} down to {grains.with_noun("grain")}."
  }

  coin = money(realm.coinage.value_at(:treasury))
  "{paragraph(done)}\n  (Treasury {coin}, bullion {realm.coinage.bullion.with_noun("grain")}.)"
}

pub fn refuse(refusal: Refusal) -> Text {
  paragraph(match refusal {
    :no_such_issue => "No such issue was ever struck."
    :dies_already_cut(grains) => "This year's dies are already cut for {grains.with_noun("grain")}."
    :too_little_bullion(enough_for) => "There's only bullion for {pennies(enough_for)}."
    :too_few_coins(0) => "The treasury has no such coins to melt."
    :too_few_coins(held) => "The treasury has only {pennies(held)} of that issue."
  })
}

// The account of the year that ended last. Its count of the silver is today's.
pub fn annual_account(realm: Realm) -> Text {
  last = realm.accounts.last() else return "The first account is drawn up when this year ends."
  lines = realm.accounts.filter(line => line.year == last.year)
  [
    "The account for year {last.year}, in coins:",
    account.by_issue(lines),
    account.silver(realm.coinage),
  ].join("\n")
}

// One issue's line from every account so far.
pub fn history(realm: Realm, issue_year: Size) -> Text {
  if realm.issue_of(issue_year) is none { return refuse(:no_such_issue) }
  lines = realm.accounts.filter(line => line.issue_year == issue_year)
  if lines.is_empty() { return "No account has mentioned that issue yet." }
  "The travels of the {issue_name(issue_year)} pennies:\n{account.by_year(lines)}"
}
