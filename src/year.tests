import ./crown
import ./fortune { Fortune }

fn realm_where_every_year_is(fortune: Fortune) -> Realm {
  Realm { ..Realm.new(1), fortunes: List.filled(reign_years, fortune) }
}

test "unpaid wages are carried over, and unmended leaks spread" {
  var realm = realm_where_every_year_is(:calm)
  expect pass(edit realm) is none
  expect realm.year == 2 and realm.wages_owed == 3600 and realm.leaks == 14
}

test "soldiers who go two years unpaid mutiny" {
  var realm = realm_where_every_year_is(:calm)
  expect pass(edit realm) is none
  expect pass(edit realm) == :uprising(:soldiers)
}

test "the roof falls in at 25 leaks, even in the last year" {
  var realm = Realm { ..realm_where_every_year_is(:calm), year: each(1, 15), leaks: 19 }
  expect pass(edit realm) == :roof_fell
}

test "a king who lasts 15 years dies in bed" {
  var realm = Realm { ..realm_where_every_year_is(:calm), year: 14, leaks: 0 }
  _ = crown.obey(edit realm, :pay(none))
  expect pass(edit realm) is none
  _ = crown.obey(edit realm, :pay(none))
  expect pass(edit realm) == :old_age
}

test "anger fades when nothing feeds it" {
  var realm = realm_where_every_year_is(:calm)
  realm.provoke(:farmers, :dear_prices, 50)
  _ = pass(edit realm)
  expect realm.folk(:farmers).anger == 42 and realm.folk(:farmers).grievances.is_empty()
}

fn after_a_year_of(fortune: Fortune) -> Realm {
  var realm = realm_where_every_year_is(fortune)
  _ = crown.obey(edit realm, :mint(20, none))
  _ = crown.obey(edit realm, :pay(none))
  _ = pass(edit realm)
  realm
}

test "each fortune does what its omen says" {
  calm = after_a_year_of(:calm)
  funds = calm.coinage.value_at(:treasury)
  expect after_a_year_of(:gales).leaks == calm.leaks + 3
  expect after_a_year_of(:drought).leaks == calm.leaks - 2
  expect after_a_year_of(:drought).coinage.value_at(:treasury) == funds - 360
  expect after_a_year_of(:plenty).coinage.value_at(:treasury) == funds + 480
  expect after_a_year_of(:raiders).wages_owed == calm.wages_owed * 3 / 2
  expect after_a_year_of(:pirates).coinage.bullion == 0
  expect after_a_year_of(:wool_boom).coinage.bullion == 4 * calm.coinage.bullion
  expect after_a_year_of(:assayer).folk(:farmers).beliefs[1] == 216
}
