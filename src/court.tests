import ./opinion
import ./realm { Grievance }

test "arrears are named only when there are some" {
  var realm = Realm.new(1)
  expect wages(realm) == "Wages: 900d owed."
  realm.wages_owed += 1
  expect wages(realm) == "Wages: 900.5d owed, including 0.5d of arrears."
}

test "the treasury lists only the issues that it holds" {
  var realm = Realm.new(1)
  _ = realm.open_issue(18)
  expect treasury(realm) == "Treasury: 900d, as 900 old (24gr).\nBullion: 9,600 grains."
}

test "the people's table fits in 80 columns, and names every grievance" (
  prices: [opinion.Price; 3],
  angers: [[u16; 5]; 3],
) {
  var realm = Realm.new(1)
  for estate in Estate.all {
    realm.folk(estate).price = prices[Int(estate)]
    for at, grievance in Grievance.all { realm.provoke(estate, grievance, angers[Int(estate)][at]) }
  }

  text = people(realm)
  expect text.lines().all(line => line.size <= 80)
  words = text.words().list().join(" ")
  for estate in Estate.all {
    folk = realm.folk(estate)
    causes = folk.grievances.map((grievance, anger) => "{grievance.words} +{anger}").join(", ")
    why = if causes.is_empty() { "" } else { " ({causes})" }
    expect words.contains("{estate.title} {folk.price}% {folk.anger} {mood(folk.anger)}{why}")
  }
}
