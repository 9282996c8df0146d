// What the finished parts of the cathedral bring to the treasury each year.
import ./account { Offering }
import ./coinage { Coinage, only_moved, penny }
import ./estates { Estate }
import ./opinion { Belief }
import ./payments { value_gained }
import ./realm { Realm }

pub const plate_percent = 2
pub const grudging_anger = 30  // An estate that's this angry gives nothing.
pub const pilgrims_pence = 100

// The estates that are in a mood to give to the plate.
pub fn givers(realm: Realm) -> List<Estate> {
  claim every estate: Estate {
    result.count(giver => giver == estate)
      == if realm.people[Int(estate)].anger < 30 { 1 } else { 0 }
  }

  Estate.all.filter(estate => realm.folk(estate).anger < grudging_anger)
}

fn give(edit money: Coinage, beliefs: [Belief], estate: Estate) {
  // An estate gives 2% of its purse, to within a coin, and digs nothing up.
  spec due = (old money).value_at(:purse(estate)) / 50
  claim due <= value_gained((old money).issues, money.issues, :treasury) < due + 4
  claim only_moved((old money).issues, money.issues, :purse(estate), :treasury)

  gift = money.value_at(:purse(estate)) * plate_percent / 100
  _ = payments.pay(edit money, beliefs, :purse(estate), :treasury, gift, :offering)
}

fn pass_plate(edit realm: Realm, willing: [Estate]) -> Offering {
  claim result.halfpence
    == value_gained((old realm).coinage.issues, realm.coinage.issues, :treasury)

  before = copy realm.coinage.issues
  for estate in willing { give(edit realm.coinage, realm.folk(estate).beliefs, estate) }

  account.count_offering(:plate, before, realm.coinage.issues)
}

// Like all foreigners, pilgrims pay with the worst coins that they hold.
fn receive_pilgrims(edit money: Coinage) -> Offering {
  claim only_moved((old money).issues, money.issues, :abroad, :treasury)
  claim result.halfpence == value_gained((old money).issues, money.issues, :treasury)
  claim min(200, (old money).value_at(:abroad)) <= result.halfpence < 204

  before = copy money.issues
  assayed = payments.true_beliefs(money)
  _ = payments.pay(edit money, assayed, :abroad, :treasury, pilgrims_pence * penny, :offering)
  account.count_offering(:pilgrims, before, money.issues)
}

// Takes each offering that has begun, and records it for the year's account.
pub fn collect(edit realm: Realm, willing: [Estate]) {
  // Offerings anger nobody, and nothing is given before the choir is finished.
  claim identical(realm, Realm { ..old realm, coinage: realm.coinage, offerings: realm.offerings })
  spec courses = (old realm).cathedral.courses
  claim if courses < 5 { identical(realm.coinage, (old realm).coinage) }

  // Each offering that has begun is recorded, and together they're what the treasury gained.
  claim realm.offerings.size == if courses < 5 { 0 } else if courses < 15 { 1 } else { 2 }
  claim realm.offerings.sum(offering => offering.halfpence)
    == value_gained((old realm).coinage.issues, realm.coinage.issues, :treasury)

  // Every coin that's offered is chosen by its holder's own beliefs.
  claim before payments.pay(_, beliefs, from, _, _, _) { (old realm).is_believed_at(from, beliefs) }
  claim never uses coinage.Coinage.move except [payments.pay]

  var taken = List<Offering>()
  if realm.cathedral.has(:choir) { taken.push(pass_plate(edit realm, willing)) }
  if realm.cathedral.has(:shrine) { taken.push(receive_pilgrims(edit realm.coinage)) }
  realm.offerings = taken
}
