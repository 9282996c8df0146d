import ./helpers { realm_with_courses }
import ./cathedral

test "a recall into thinner coin profits the crown, and drives half the old coin underground" {
  var realm = Realm.new(1)
  _ = obey(edit realm, :mint(12, 0))
  expect obey(edit realm, :recall(0)) == :recalled(2450, 2450, 2450, true)
  expect realm.coinage.bullion == 9600 + 2450 * 12
  expect realm.coinage.issues.map(issue => issue.at(:hoard(:farmers))) == [1000, 0]
  expect realm.coinage.issues.map(issue => issue.at(:purse(:farmers))) == [0, 1000]
  expect realm.folk(:farmers).anger == 15 + 20  // Half their money seems to lose 2/5 of its silver.
  expect obey(edit realm, :recall(0)) fails :nothing_to_recall
}

test "a recall shows up a cheat that would have passed in the market" {
  var realm = Realm.new(1)
  _ = obey(edit realm, :mint(20, 0))
  expect realm.people.all(folk => folk.beliefs[1] == 240)
  expect obey(edit realm, :recall(0)) == :recalled(2450, 2450, 2450, true)
  expect realm.people.all(folk => folk.beliefs[1] == 210)
}

test "people who lose nothing bring everything" {
  var realm = Realm.new(1)
  _ = obey(edit realm, :mint(24, 0))
  expect obey(edit realm, :recall(0)) == :recalled(4900, 4900, 0, false)
  expect realm.people.all(folk => folk.anger == 0)
}

test "a recall into better coin is paid for with the crown's silver" {
  var realm = Realm.new(1)
  _ = obey(edit realm, :mint(12, none))
  realm.coinage.move(1, 800, :treasury, :hoard(:farmers), :saving)
  realm.folk(:farmers).beliefs[1] = 120
  realm.year += 1
  _ = obey(edit realm, :mint(24, 0))
  expect obey(edit realm, :recall(1)) fails :cannot_replace(9600)
  _ = obey(edit realm, :melt(0, 400))
  _ = obey(edit realm, :mint(24, 399))
  expect obey(edit realm, :recall(1)) == :recalled(800, 800, 0, false)
  expect realm.coinage.bullion == 0 and realm.coinage.issues[2].at(:purse(:farmers)) == 800
}

test "a recall needs a newer issue to pay with" {
  var realm = Realm.new(1)
  expect obey(edit realm, :recall(0)) fails :no_dies
  _ = obey(edit realm, :mint(20, 0))
  expect obey(edit realm, :recall(1)) fails :recalls_itself
  expect obey(edit realm, :recall(2)) fails :no_such_issue
}

test "people who underrate the old coin give it up gladly" {
  var realm = Realm.new(1)
  _ = obey(edit realm, :mint(20, 0))
  for edit folk in realm.people { folk.beliefs = [200, 200] }
  expect obey(edit realm, :recall(0)) == :recalled(4900, 4900, 0, false)
  expect realm.people.all(folk => folk.anger == 0)
}

test "people who overrate the old coin hide it from a better one, and feel robbed" {
  var realm = Realm.new(1)
  _ = obey(edit realm, :mint(12, none))
  realm.coinage.move(1, 101, :treasury, :purse(:soldiers), :trade)
  realm.coinage.move(1, 50, :treasury, :hoard(:soldiers), :saving)
  realm.year += 1
  _ = obey(edit realm, :melt_all)
  _ = obey(edit realm, :mint(16, 0))
  realm.folk(:soldiers).beliefs = [240, 240, 160]
  expect obey(edit realm, :recall(1)) == :recalled(50, 50, 101, true)
  expect realm.coinage.issues[1].at(:hoard(:soldiers)) == 101
  expect realm.folk(:soldiers).anger == 15 + 2  // A third of 50d seems lost, out of their 551d.
}

test "a recall judges and repays both coins at their proclaimed values" {
  var realm = Realm.new(1)
  _ = obey(edit realm, :mint(18, 0))
  _ = obey(edit realm, :proclaim(0, 3))
  expect obey(edit realm, :recall(0)) fails :cannot_replace(7350 * 18 - 4900 * 24 - 9600)
  _ = obey(edit realm, :melt_all)
  expect obey(edit realm, :recall(0)) == :recalled(4900, 7350, 0, false)
}

test "the bailiffs anger nobody from whom they get nothing" {
  var realm = Realm.new(1)
  realm.coinage.move(0, 400, :purse(:soldiers), :hoard(:soldiers), :saving)
  _ = obey(edit realm, :mint(12, 0))
  expect obey(edit realm, :recall(0)) == :recalled(2250, 2250, 2650, true)
  expect realm.folk(:soldiers).anger == 0
}

test "each estate's price for one course is rounded down, and what it's paid is takings" {
  var realm = Realm.new(1)
  realm.folk(:farmers).price = 104    // 20.8d becomes 20.5d.
  realm.folk(:merchants).price = 151  // 60.4d becomes 60d.
  expect obey(edit realm, :build(3)) == :built(3, 2 * (62 + 180), none, false)
  expect Estate.all.map(estate => realm.coinage.received(0, :purse(estate))) == [62, 180, 0]
}

test "the farmers are paid for every course first, so they get the poorest coins" {
  var realm = Realm.new(1)
  _ = obey(edit realm, :mint(12, 70))
  _ = obey(edit realm, :build(3))
  expect realm.coinage.issues.map(issue => issue.at(:purse(:farmers))) == [2000, 60]
  expect realm.coinage.issues.map(issue => issue.at(:purse(:merchants))) == [2610, 10]
}

test "a bare build lays a course fewer if the farmers' odd coin would leave the merchants short" {
  var realm = Realm.new(1)
  _ = obey(edit realm, :proclaim(0, 3))
  _ = obey(edit realm, :melt(0, 820))  // That leaves 120d, the price of two courses.
  expect obey(edit realm, :build(2)) fails :merchants_short(159, 160)
  expect obey(edit realm, :build(none)) == :built(1, 123, none, false)
}

test "the order that reaches or passes a part's last course finishes it" {
  standing = each(0..=27)
  courses = each(1..=3)
  var realm = realm_with_courses(standing)
  finished: cathedral.Part? = match (standing, standing + courses) {
    (0..=4, 5..=7) => :choir
    (0..=14, 15..=17) => :shrine
    (_, 30) => :spire
    else => none
  }

  expect obey(edit realm, :build(courses)) == :built(courses, 120 * courses, finished, false)
}

test "the spire ends the work" {
  var realm = realm_with_courses(28)
  expect obey(edit realm, :build(each(3, 4, 1 << 56))) fails :past_the_spire(2)
  expect obey(edit realm, :build(none)) == :built(2, 240, :spire, false)
  expect obey(edit realm, :build(none)) fails :past_the_spire(0)
  expect obey(edit realm, :build(1)) fails :past_the_spire(0)
}
