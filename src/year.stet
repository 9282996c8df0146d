// Ends one year and begins the next.
import ./account
import ./market
import ./realm { Realm }

pub fn pass(edit realm: Realm) {
  market.trade(edit realm)
  market.trade_abroad(edit realm)
  market.discover(edit realm)
  market.collect_taxes(edit realm)
  market.hoard(edit realm)
  market.set_prices(edit realm)
  realm.accounts.append(account.draw_up(realm.coinage, realm.year))
  realm.coinage.clear_journal()
  realm.leaks += new_leaks(realm.leaks)
  realm.year += 1
  realm.wages_owed += realm.wages()
}

// Wet timber rots, so leaks breed more leaks.
fn new_leaks(leaks: Size) -> Size { 2 + leaks / 4 }
