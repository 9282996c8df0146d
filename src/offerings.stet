// What the finished parts of the cathedral bring to the treasury each year.
import ./account { Offering }
import ./coinage { Coinage, penny }
import ./estates { Estate }
import ./opinion { Belief }
import ./payments
import ./realm { Realm }

pub const plate_percent = 2
pub const grudging_anger = 30  // An estate that's this angry gives nothing.
pub const pilgrims_pence = 100

// The estates that are in a mood to give to the plate.
pub fn givers(realm: Realm) -> List<Estate> {
  Estate.all.filter(estate => realm.folk(estate).anger < grudging_anger)
}

// Nothing is dug up for the plate.
fn give(edit money: Coinage, beliefs: [Belief], estate: Estate) {
  gift = money.value_at(:purse(estate)) * plate_percent / 100
  _ = payments.pay(edit money, beliefs, :purse(estate), :treasury, gift, :offering)
}

fn pass_plate(edit realm: Realm, willing: [Estate]) -> Offering {
  before = copy realm.coinage.issues
  for estate in willing {
    give(edit realm.coinage, realm.people[Int(estate)].beliefs, estate)
  }

  account.count_offering(:plate, before, realm.coinage.issues)
}

// Like all foreigners, pilgrims pay with the worst coins that they hold.
fn receive_pilgrims(edit money: Coinage) -> Offering {
  before = copy money.issues
  assayed = payments.true_beliefs(money)
  _ = payments.pay(edit money, assayed, :abroad, :treasury, pilgrims_pence * penny, :offering)
  account.count_offering(:pilgrims, before, money.issues)
}

// Takes each offering that has begun, and records it for the year's account.
pub fn collect(edit realm: Realm, willing: [Estate]) {
  // Every coin that's offered is chosen by its holder's own beliefs.
  claim before payments.pay(_, beliefs, from, _, _, _) { (old realm).is_believed_at(from, beliefs) }
  claim never uses coinage.Coinage.move except [payments.pay]

  var taken = List<Offering>()
  if realm.cathedral.has(:choir) { taken.push(pass_plate(edit realm, willing)) }
  if realm.cathedral.has(:shrine) { taken.push(receive_pilgrims(edit realm.coinage)) }
  realm.offerings = taken
}
