// Ends one year and begins the next.
import ./account
import ./coinage
import ./estates { Estate }
import ./market
import ./offerings
import ./realm { Realm }

pub const reign_years = 15
pub const fatal_leaks = 25
pub const fatal_anger = 100

const arrears_anger = 45  // What the soldiers feel for each whole year's wages that they're owed.
const leaks_to_breed_one = 4  // In a wet year, this many open leaks make another.

pub type Ending = roof_fell | uprising(Estate) | old_age

spec fn is_standing(realm: Realm) -> Bool {
  realm.leaks < 25 and every estate: Estate { realm.people[Int(estate)].anger < 100 }
}

// Returns how the reign ended, if it did. Otherwise the realm is ready for the next year's orders.
pub fn pass(edit realm: Realm) -> Ending? {
  claim realm.is_no_more_deceived_than(old realm)

  // The year's account carries on from the last, and ends with the coins as they now lie.
  claim if (old realm).accounts_add_up() { realm.accounts_add_up() }
  claim realm.coinage.opening == realm.coinage.issues and realm.inherited == (old realm).inherited
  claim (old realm).accounts.is_prefix_of(realm.accounts)
  claim realm.closing_silver.is_count_of(realm.coinage)

  // People trade at home, trade abroad, learn, pay taxes, make offerings, hoard and set prices,
  // once each and in that order.
  claim market.trade.calls.size == 1
    and market.trade_abroad.calls.size == 1
    and market.discover.calls.size == 1
    and market.collect_taxes.calls.size == 1
    and offerings.collect.calls.size == 1
    and market.hoard.calls.size == 1
    and market.set_prices.calls.size == 1
  claim before market.trade_abroad(_) { market.trade returned _ }
  claim before market.discover(_) { market.trade_abroad returned _ }
  claim before market.collect_taxes(_) { market.discover returned _ }
  claim before offerings.collect(_, _) { market.collect_taxes returned _ }
  claim before market.hoard(_) { offerings.collect returned _ }
  claim before market.set_prices(_) { market.hoard returned _ }

  // The plate goes by each estate's anger when the king typed next.
  claim before offerings.collect(_, willing) {
    every estate: Estate {
      willing.has(estate) == ((old realm).people[Int(estate)].anger < 30)
    }
  }

  // Coins move only in the steps whose own claims hold people to their beliefs.
  claim never uses coinage.Coinage.move except [
    market.trade,
    market.trade_abroad,
    market.collect_taxes,
    offerings.collect,
    market.hoard,
  ]

  // The journal holds the year's takings, so it has to last until prices are set.
  claim before coinage.Coinage.clear_journal(_) { market.set_prices returned _ }

  // A new year brings a new proclamation, and adds its wages to what's still owed.
  claim if result is none {
    realm.year == (old realm).year + 1
      and not realm.has_proclaimed
      and realm.wages_owed == (old realm).wages_owed + realm.wages()
  }

  // A drought leaves the roof as the masons left it. Any other year opens its weather's leaks, and
  // one more for every four that were open.
  spec weather = (old realm).fortune()
  spec unmended = (old realm).leaks
  claim realm.leaks == unmended + if weather == :drought { 0 } else { weather.leaks + unmended / 4 }

  // A king who trusts the drought's omen never loses his roof that year.
  claim if weather == :drought and unmended < 25 { result != :roof_fell }

  // A course falls just if none was laid, there's no drought and it isn't in a finished part.
  spec work = (old realm).cathedral
  spec is_safe = work.laid_this_year > 0 or weather == :drought or work.courses is 0 | 5 | 15 | 30
  claim realm.cathedral.courses == work.courses - if is_safe { 0 } else { 1 }
  claim realm.cathedral.laid_this_year == 0

  // The reign goes on just while the roof stands, nobody rises and the king has years left.
  claim (result is none) == (is_standing(realm) and (old realm).year < 15)
  claim (result == :old_age) == (is_standing(realm) and (old realm).year >= 15)

  givers = offerings.givers(realm)  // This has to come before anger fades.
  for edit folk in realm.people { folk.cool_down() }
  realm.provoke(:soldiers, :unpaid, arrears_anger * realm.wages_owed / realm.wages())

  market.trade(edit realm)
  market.trade_abroad(edit realm)
  market.discover(edit realm)
  market.collect_taxes(edit realm)
  offerings.collect(edit realm, givers)
  market.hoard(edit realm)
  market.set_prices(edit realm)
  close_accounts(edit realm)
  realm.leaks += new_leaks(realm)

  // Nothing so far has touched the cathedral or the weather.
  prove realm.cathedral == work and realm.fortune() == weather
  realm.cathedral.end_year(realm.fortune().is_wet)
  prove realm.cathedral.laid_this_year == 0  // The claim needs a long search without this.
  if ending(realm) is some(end) { return end }

  realm.year += 1
  realm.wages_owed += realm.wages()
  realm.has_proclaimed = false
  none
}

fn close_accounts(edit realm: Realm) {
  claim if (old realm).accounts_add_up() { realm.accounts_add_up() }
  claim realm.coinage.opening == realm.coinage.issues
    and realm.coinage.issues == (old realm).coinage.issues
  claim (old realm).accounts.is_prefix_of(realm.accounts)
  claim realm.closing_silver.is_count_of(realm.coinage)

  lines = account.draw_up(realm.coinage, realm.year)

  // This year opened as the last one closed, so its lines join on to the earlier ones.
  prove if realm.accounts_add_up() {
    account.adds_up(realm.accounts + lines, realm.inherited, realm.coinage.issues)
  } by {
    // The journal's opening is where the two accounts meet.
    account.accounts_join(
      realm.accounts, lines, realm.inherited, realm.coinage.opening, realm.coinage.issues,
    )
  }

  realm.accounts.append(lines)
  realm.coinage.clear_journal()
  realm.closing_silver = account.count_silver(realm.coinage)
}

// Wet timber rots, so leaks breed more leaks.
fn new_leaks(realm: Realm) -> Size {
  bred = if realm.fortune().is_wet { realm.leaks / leaks_to_breed_one } else { 0 }
  realm.fortune().leaks + bred
}

// A disaster in the last year still counts.
fn ending(realm: Realm) -> Ending? {
  if realm.leaks >= fatal_leaks { return :roof_fell }
  angriest = Estate.all.max_by(estate => realm.folk(estate).anger) else panic("no estates")
  if realm.folk(angriest).anger >= fatal_anger { return :uprising(angriest) }
  if realm.year >= reign_years { :old_age } else { none }
}
