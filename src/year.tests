import server/scenarios
import ./crown
import ./fortune { Fortune }
import ./helpers { cathedral_of, is_readable, try_order, unwrapped }
import ./main {
  anger_shown, answers, bad_issue, building_year, building_years, figures_shown, play, usual_year,
}

fn realm_where_every_year_is(fortune: Fortune) -> Realm {
  Realm { ..Realm.new(1), fortunes: List.filled(reign_years, fortune) }
}

test "unpaid wages are carried over, and unmended leaks spread" {
  var realm = realm_where_every_year_is(:calm)
  expect pass(edit realm) is none
  expect realm.year == 2 and realm.wages_owed == 3600 and realm.leaks == 15
}

test "soldiers who go two years unpaid mutiny" {
  var realm = realm_where_every_year_is(:calm)
  expect pass(edit realm) is none
  expect pass(edit realm) == :uprising(:soldiers)
}

test "the roof falls in at 25 leaks, even in the last year" {
  var realm = Realm { ..realm_where_every_year_is(:calm), year: each(1, 15), leaks: 19 }
  expect pass(edit realm) == :roof_fell
}

test "a king who lasts 15 years dies in bed" {
  var realm = Realm { ..realm_where_every_year_is(:calm), year: 14, leaks: 0 }
  _ = crown.obey(edit realm, :pay(none))
  expect pass(edit realm) is none
  _ = crown.obey(edit realm, :pay(none))
  expect pass(edit realm) == :old_age
}

test "anger fades when nothing feeds it" {
  var realm = realm_where_every_year_is(:calm)
  realm.provoke(:farmers, :dear_prices, 50)
  _ = pass(edit realm)
  expect realm.folk(:farmers).anger == 42 and realm.folk(:farmers).grievances.is_empty()
}

fn after_a_year_of(fortune: Fortune) -> Realm {
  var realm = realm_where_every_year_is(fortune)
  _ = crown.obey(edit realm, :mint(20, none))
  _ = crown.obey(edit realm, :pay(none))
  _ = pass(edit realm)
  realm
}

test "each fortune does what its omen says" {
  calm = after_a_year_of(:calm)
  funds = calm.coinage.value_at(:treasury)
  expect after_a_year_of(:gales).leaks == calm.leaks + 3
  expect after_a_year_of(:drought).leaks == Realm.new(1).leaks
  expect after_a_year_of(:drought).coinage.value_at(:treasury) == funds - 420
  expect after_a_year_of(:plenty).coinage.value_at(:treasury) == funds + 560
  expect after_a_year_of(:raiders).wages_owed == calm.wages_owed * 3 / 2
  expect after_a_year_of(:pirates).coinage.bullion == 0
  expect after_a_year_of(:wool_boom).coinage.bullion == 4 * calm.coinage.bullion
  expect after_a_year_of(:assayer).folk(:farmers).beliefs[1] == 216
}

// Plays a reign in which the whole treasury is recoined each year, at a standard that starts at
// `first` and loses a grain every `years_per_grain` years. The soldiers are paid first, and the
// roof gets what's left.
fn recoin_yearly(seed: u32, first: Int, years_per_grain: Int) -> Ending {
  var realm = Realm.new(seed)
  loop {
    grains = first - realm.year / years_per_grain
    orders: List<crown.Order> = [:melt_all, :mint(grains, none), :pay(none), :repair(none)]
    for order in orders { _ = try_order(edit realm, order) }
    if pass(edit realm) is some(end) { return end }
  }
}

// Out of 50 reigns.
fn survivors(first: Int, years_per_grain: Int) -> Int {
  List
    .filled_by(50, seed => recoin_yearly(u32(seed), first, years_per_grain))
    .count(end => end == :old_age)
}

test "an honest king who pays before he repairs seldom lasts, and a careful cheat usually does" {
  expect survivors(24, 100) <= 5
  expect survivors(20, 2) >= 35
}

test "greed loses the people" { expect recoin_yearly(1, 1, 100) is :uprising(_) }

test "a king can't double his taxes by halving everyone's money" {
  var realm = Realm.new(1)
  _ = crown.obey(edit realm, :pay(none))
  _ = crown.obey(edit realm, :proclaim(0, 1))
  expect pass(edit realm) is some(:uprising(_))
}

test "the angriest estate rises first" {
  var realm = Realm.new(1)
  realm.provoke(:farmers, :want, 200)
  realm.provoke(:merchants, :want, 300)
  expect pass(edit realm) == :uprising(:merchants)
}

test "the heralds ride out once in every year" {
  var realm = realm_where_every_year_is(:calm)
  _ = crown.obey(edit realm, :proclaim(0, 3))
  expect crown.obey(edit realm, :proclaim(0, 4)) fails :proclaim(:already_proclaimed)
  expect pass(edit realm) is none
  expect crown.obey(edit realm, :proclaim(0, 4)) == :proclaimed(0, 4, 24)
  expect crown.obey(edit realm, :proclaim(0, 3)) fails :proclaim(:already_proclaimed)
}

test "people pay their taxes by what they've learned this year" {
  var realm = realm_where_every_year_is(:calm)
  _ = crown.obey(edit realm, :mint(20, 100))
  realm.coinage.move(1, 100, :treasury, :purse(:farmers), :trade)
  realm.folk(:farmers).beliefs = [220, 221]  // A year of handling both will reverse this.
  _ = pass(edit realm)
  expect realm.accounts.map(line => line.taxes) == [1050, 100]  // The soldiers are penniless.
}

test "an estate rises at 100 anger, and not at 99" {
  anger = each(99, 100)
  var realm = Realm.new(1)
  realm.folk(:farmers).anger = anger
  expect (ending(realm) == :uprising(:farmers)) == (anger == 100)
}

test "the masons lay three courses in every year" {
  var realm = realm_where_every_year_is(:calm)
  _ = crown.obey(edit realm, :build(each(2, 3)))
  expect pass(edit realm) is none
  expect crown.obey(edit realm, :build(4)) fails :build(:too_many_this_year(3))
  expect crown.obey(edit realm, :build(none)) == :built(3, 360, :choir, false)
}

test "a neglected course falls, but not in a drought or from a finished part" {
  (courses, fortune) = (each(0..=30), each(Fortune.all))
  var realm = Realm { ..realm_where_every_year_is(fortune), cathedral: cathedral_of(courses) }
  _ = pass(edit realm)
  is_safe = fortune == :drought or courses is 0 | 5 | 15 | 30
  expect realm.cathedral.courses == if is_safe { courses } else { courses - 1 }
}

test "one course keeps the work standing, and a refused order doesn't" {
  (ordered, standing) = each((1, 3), (0, 1), (4, 1))
  var realm = Realm { ..realm_where_every_year_is(:gales), cathedral: cathedral_of(2) }
  _ = try_order(edit realm, :build(ordered))
  _ = pass(edit realm)
  expect realm.cathedral.courses == standing
}

test "nothing is refunded for a fallen course" {
  var bare = Realm.new(1)
  var neglected = Realm { ..bare, cathedral: cathedral_of(1) }
  _ = pass(edit bare)
  _ = pass(edit neglected)
  expect neglected == bare
}

test "neglected work keeps through the drought, and then falls back to the choir" with scenarios {
  output = play(building_years(3) + usual_year(20).repeat(4))
  expect figures_shown(output, "Cathedral:") == [0, 1, 4, 7, 7, 6, 5, 5]
  expect output.count("A course of the cathedral falls") == 2
  expect output.contains("falls, leaving 6.\n\n===== Year 6 ")
  expect output.contains("falls, leaving 5.\n\n===== Year 7 ")
}

test "a course falls even in the last year" with scenarios {
  years = usual_year(20).repeat(12) + building_year + usual_year(20)
  output = play(bad_issue + "next\n" + years)
  expect output.contains("falls, leaving 2.") and output.contains("You die in your bed")
  expect unwrapped(output).contains("and 2 of 30 for the cathedral")
}

// The three years before the drought, which leave 20 leaks.
const until_drought =
  "mint 24\npay\nrepair\nnext\nmint 24\npay\nnext\nmint 24\npay\nrepair 2\nnext\n"

test "a roof with 20 leaks keeps through a drought, as the omen says" with scenarios {
  output = play(until_drought + "pay\nnext\n")
  expect output.contains("Year 4 of 15 =====\nDrought. The roof will keep")
  expect figures_shown(output, "Roof:") == [11, 10, 14, 20, 20]
  expect output.contains("Cheats will be found out.\nTreasury: 1,440d")
}

test "a drought leaves what the masons left, and leaks breed again the year after" with scenarios {
  fallen = play(until_drought + "pay\nrepair 1\nnext\npay\nnext\n")
  expect figures_shown(fallen, "Roof:") == [11, 10, 14, 20, 19]
  expect fallen.contains("The reign ends in year 5 =====\nThe roof comes down")

  standing = play(until_drought + "pay\nrepair 2\nnext\npay\nnext\n")
  expect figures_shown(standing, "Roof:") == [11, 10, 14, 20, 18, 24]
}

test "a king survives next at 102 anger, and the introduction and help say why" with scenarios {
  output = play("mint 20\nnext\npay\nproclaim y1 0.5\nnext\nhelp\n")
  expect anger_shown(output, "Soldiers").last_items(2) == [102, 86]
  expect output.contains("Year 3 of 15")
  expect unwrapped(output).count("anger first fades by 15%") == 2
  expect is_readable(output)
}

test "anger that's still 100 or more once it has faded deposes the king" with scenarios {
  output = play("pay\nproclaim old 0.5\nnext\n", seed: 2)
  expect anger_shown(output, "Farmers") == [0, 125, 106]
  expect anger_shown(output, "Merchants") == [0, 125, 106]
  expect anger_shown(output, "Soldiers") == [0, 125, 121]
  expect output.contains("The reign ends in year 1 =====\nThe soldiers mutiny")
}

test "the farmers rise if the merchants are no angrier" with scenarios {
  expect answers("mint 24\npay\nproclaim old 0.5\nnext\n").ends_with("""
    Farmers      100%    106  near revolt
    Merchants    100%    106  near revolt
    Soldiers     100%     73  near revolt

    ===== The reign ends in year 1 =====
    The farmers come with pitchforks, and pelt you out of the realm with your own
    pennies.
    You found 24 grains of silver in a penny, and leave 24.0.
    """)
}

test "the merchants send for the king's cousin if they're the angriest" with scenarios {
  expect answers("mint 6\npay\nrepair\nproclaim old 0.5\nnext\n").ends_with("""
    Farmers      147%    124  near revolt (prices +18)
    Merchants    112%    155  near revolt (prices +70)
    Soldiers     168%     67  angry (prices +35)

    ===== The reign ends in year 1 =====
    The merchants send for your cousin, whose credit is better. You are not
    consulted.
    You found 24 grains of silver in a penny, and leave 17.3.
    """)
}
