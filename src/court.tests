import server/scenarios
import ./helpers { is_readable, realm_with_courses, unwrapped }
import ./main { answers, play }
import ./opinion
import ./realm { Grievance }

test "arrears are named only when there are some" {
  var realm = Realm.new(1)
  expect wages(realm) == "Wages: 900d owed."
  realm.wages_owed += 1
  expect wages(realm) == "Wages: 900.5d owed, including 0.5d of arrears."
}

test "the treasury lists only the issues that it holds" {
  var realm = Realm.new(1)
  _ = realm.open_issue(18)
  expect treasury(realm) == "Treasury: 900d, as 900 old (24gr).\nBullion: 9,600 grains."
}

test "the people's table fits in 80 columns, and names every grievance" (
  prices: [opinion.Price; 3],
  angers: [[u16; 5]; 3],
) {
  var realm = Realm.new(1)
  for estate in Estate.all {
    realm.folk(estate).price = prices[Int(estate)]
    for at, grievance in Grievance.all { realm.provoke(estate, grievance, angers[Int(estate)][at]) }
  }

  text = people(realm)
  expect is_readable(text)
  words = unwrapped(text)
  for estate in Estate.all {
    folk = realm.folk(estate)
    causes = folk.grievances.map((grievance, anger) => "{grievance.words} +{anger}").join(", ")
    why = if causes.is_empty() { "" } else { " ({causes})" }
    expect words.contains("{estate.title} {folk.price}% {folk.anger} {mood(folk.anger)}{why}")
  }
}

test "the king sees what stands, what's next, a course's cost and how many more he may lay" {
  var realm = realm_with_courses(4)
  realm.folk(:farmers).price = 104
  realm.folk(:merchants).price = 151
  _ = crown.obey(edit realm, :build(1))
  expect situation(realm).contains("""
    Cathedral: 5 courses. The shrine is finished at 15.
      A course costs 80.5d, and 2 more may be laid this year.
      The choir sings indoors, and the congregation listens from outside.
    """)
}

test "the king is offered no course beyond the spire" {
  expect situation(realm_with_courses(29)).contains("""
    Cathedral: 29 courses. The spire is finished at 30.
      A course costs 60d, and 1 more may be laid this year.
    """)
  expect situation(realm_with_courses(30))
    .contains("Cathedral: 30 courses. The spire is finished, and no more may be laid.")
}

test "the cathedral fits in 80 columns at any height, and at the highest prices" {
  var realm = realm_with_courses(each(0..=30))
  for edit folk in realm.people { folk.price = 4800 }
  expect is_readable(building_site(realm))
}

test "a part is announced by the order that finishes it, and changes the remark" {
  part = each(Part.all)
  var realm = realm_with_courses(part.courses - 2)
  for is_finished in [false, true] {
    deed = crown.obey(edit realm, :build(1))
    expect confirm(deed, realm).contains("The {part.name} is finished") == is_finished
  }

  expect progress(part.courses) != progress(part.courses - 1)
}

test "an estate with many grievances still fits in 80 columns" with scenarios {
  output = play("mint 12\npay 450\nnext\nmint 12\npay 900\nrecall old\nproclaim y2 0.5\n")
  expect is_readable(output)
}

test "an order for more than there is gets told how much there is" with scenarios {
  expect answers("mint 24 401\npay 901\nrepair 12\nproclaim old 1\npay\npay\nmelt all\n") == """
    There's only bullion for 400 pennies.
    The soldiers are owed only 900d.
    The roof has only 11 leaks.
    That issue already passes for 1d.
    The soldiers take 900d, and are owed 0d.
      (Treasury 0d, bullion 9,600 grains.)
    The soldiers are paid up.
    The treasury has no such coins to melt.
    """
}
