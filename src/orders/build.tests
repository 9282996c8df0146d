import ../cathedral { Part }
import ../crown { obey }
import ../helpers { realm_with_courses }

test "each estate's price for one course is rounded down, and what it's paid is takings" {
  var realm = Realm.new(1)
  realm.folk(:farmers).price = 104    // 20.8d becomes 20.5d.
  realm.folk(:merchants).price = 151  // 60.4d becomes 60d.
  expect obey(edit realm, :build(3)) == :built(3, 2 * (62 + 180), none, false)
  expect Estate.all.map(estate => realm.coinage.received(0, :purse(estate))) == [62, 180, 0]
}

test "the farmers are paid for every course first, so they get the poorest coins" {
  var realm = Realm.new(1)
  _ = obey(edit realm, :mint(12, 70))
  _ = obey(edit realm, :build(3))
  expect realm.coinage.issues.map(issue => issue.at(:purse(:farmers))) == [2000, 60]
  expect realm.coinage.issues.map(issue => issue.at(:purse(:merchants))) == [2610, 10]
}

test "a bare build lays a course fewer if the farmers' odd coin would leave the merchants short" {
  var realm = Realm.new(1)
  _ = obey(edit realm, :proclaim(0, 3))
  _ = obey(edit realm, :melt(0, 820))  // That leaves 120d, the price of two courses.
  expect obey(edit realm, :build(2)) fails :build(:merchants_short(159, 160))
  expect obey(edit realm, :build(none)) == :built(1, 123, none, false)
}

test "the order that reaches or passes a part's last course finishes it" {
  standing = each(0..=27)
  courses = each(1..=3)
  var realm = realm_with_courses(standing)
  finished: Part? = match (standing, standing + courses) {
    (0..=4, 5..=7) => :choir
    (0..=14, 15..=17) => :shrine
    (_, 30) => :spire
    else => none
  }

  expect obey(edit realm, :build(courses)) == :built(courses, 120 * courses, finished, false)
}

test "the spire ends the work" {
  var realm = realm_with_courses(28)
  expect obey(edit realm, :build(each(3, 4, 1 << 56))) fails :build(:past_the_spire(2))
  expect obey(edit realm, :build(none)) == :built(2, 240, :spire, false)
  expect obey(edit realm, :build(none)) fails :build(:past_the_spire(0))
  expect obey(edit realm, :build(1)) fails :build(:past_the_spire(0))
}
