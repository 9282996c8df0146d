import server/scenarios
import ../cathedral { Part }
import ../crown { obey }
import ../helpers { realm_with_courses }
import ../main { answers, spire_years, usual_orders }

test "each estate's price for one course is rounded down, and what it's paid is takings" {
  var realm = Realm.new(1)
  realm.folk(:farmers).price = 104    // 20.8d becomes 20.5d.
  realm.folk(:merchants).price = 151  // 60.4d becomes 60d.
  expect obey(edit realm, :build(3)) == :built(3, 2 * (62 + 180), none, false)
  expect Estate.all.map(estate => realm.coinage.received(0, :purse(estate))) == [62, 180, 0]
}

test "the farmers are paid for every course first, so they get the poorest coins" {
  var realm = Realm.new(1)
  _ = obey(edit realm, :mint(12, 70))
  _ = obey(edit realm, :build(3))
  expect realm.coinage.issues.map(issue => issue.at(:purse(:farmers))) == [2000, 60]
  expect realm.coinage.issues.map(issue => issue.at(:purse(:merchants))) == [2610, 10]
}

test "a bare build lays a course fewer if the farmers' odd coin would leave the merchants short" {
  var realm = Realm.new(1)
  _ = obey(edit realm, :proclaim(0, 3))
  _ = obey(edit realm, :melt(0, 820))  // That leaves 120d, the price of two courses.
  expect obey(edit realm, :build(2)) fails :build(:merchants_short(159, 160))
  expect obey(edit realm, :build(none)) == :built(1, 123, none, false)
}

test "the order that reaches or passes a part's last course finishes it" {
  standing = each(0..=27)
  courses = each(1..=3)
  var realm = realm_with_courses(standing)
  finished: Part? = match (standing, standing + courses) {
    (0..=4, 5..=7) => :choir
    (0..=14, 15..=17) => :shrine
    (_, 30) => :spire
    else => none
  }

  expect obey(edit realm, :build(courses)) == :built(courses, 120 * courses, finished, false)
}

test "the spire ends the work" {
  var realm = realm_with_courses(28)
  expect obey(edit realm, :build(each(3, 4, 1 << 56))) fails :build(:past_the_spire(2))
  expect obey(edit realm, :build(none)) == :built(2, 240, :spire, false)
  expect obey(edit realm, :build(none)) fails :build(:past_the_spire(0))
  expect obey(edit realm, :build(1)) fails :build(:past_the_spire(0))
}

test "three courses may be laid in a year, over all its orders" with scenarios {
  expect answers("build 4\nbuild 0\nbuild 2\nbuild 2\nbuild all\nbuild\n") == """
    The masons can lay only 3 more courses this year.
    An order to build is for at least one course.
    The masons lay 2 courses for 120d, making 2.
      (Treasury 780d, bullion 9,600 grains.)
    The masons can lay only 1 more course this year.
    The masons lay 1 course for 60d, making 3.
      (Treasury 720d, bullion 9,600 grains.)
    The masons have laid their 3 courses for this year.
    """
}

test "a short treasury builds what it can" with scenarios {
  expect answers("pay 790\nbuild 2\nbuild\nbuild\n").ends_with("""
      (Treasury 110d, bullion 9,600 grains.)
    That takes 120d, which is more than the treasury holds.
    The masons lay 1 course for 60d, making 1.
      (Treasury 50d, bullion 9,600 grains.)
    That takes 60d, which is more than the treasury holds.
    """)
}

test "neither estate gives change for a course" with scenarios {
  expect answers("proclaim old 1.5\nbuild 1\n").ends_with("""
    The masons lay 1 course for 61.5d, making 1.
      (Treasury 1,288.5d, bullion 9,600 grains.)
    """)
}

test "a course is refused whole if paying the farmers leaves the merchants short" with scenarios {
  orders = "proclaim old 1.5\nmelt old 860\n"
  refusal = "The farmers give no change, so the merchants would get only 39d of their 40d.\n"
  output = answers(orders + "build\nlook\nnext\n")
  expect output.contains("(Treasury 60d, bullion 30,240 grains.)\n{refusal}")
  expect output.replace(refusal, "") == answers(orders + "look\nnext\n")
}

test "a king is told how few courses the cathedral lacks, and when it lacks none" with scenarios {
  expect answers("build 3\nbuild\nbuild\n", after: spire_years(14) + usual_orders(18)) == """
    The cathedral lacks only 2 courses.
    The masons lay 2 courses for 148d, making 30. The spire is finished, and with
    it the cathedral.
      (Treasury 718d, bullion 0 grains.)
    The cathedral is finished, and there's nothing more to build.
    """
}

// These orders leave the price of three courses, in coins that won't pay for all three at once.
const awkward_change =
  "mint 21\nproclaim y1 1.5\npay\nrepair\nnext\n" + "mint 7 55\nmelt y1 256\nmelt old 762\n"

test "a build that stops short says to build again" with scenarios {
  expect answers(each("build\n", "build all\n"), after: awkward_change) == """
    The masons lay 2 courses for 129d, making 2. Type build again to lay more.
      (Treasury 65d, bullion 25,682 grains.)
    """
  expect answers("build\n", after: awkward_change + "build\n") == """
    The masons lay 1 course for 65d, making 3.
      (Treasury 0d, bullion 25,682 grains.)
    """
}

test "a build that did all it could, or just what was asked, doesn't say so" with scenarios {
  expect answers("build\n", after: "melt old 750\n") == """
    The masons lay 2 courses for 120d, making 2.
      (Treasury 30d, bullion 27,600 grains.)
    """
  expect answers("build 2\n", after: awkward_change) == """
    The masons lay 2 courses for 129d, making 2.
      (Treasury 65d, bullion 25,682 grains.)
    """
}
