const purse: Place = :purse(:farmers)

// The farmers hold 100 coins of each standard.
fn farmers_with(standards: [coinage.Grains]) -> Coinage {
  var money = Coinage.new()
  for year, grains in standards {
    money.import_bars(100 * grains)
    id = money.cut_dies(year, grains)
    money.strike(id, 100)
    money.move(id, 100, :treasury, purse, :trade)
  }

  money
}

fn counts(money: Coinage, place: Place) -> List<Int> { money.issues.map(issue => issue.at(place)) }

test "people who are mistaken spend their good coins first" {
  var money = farmers_with([24, 12])
  expect pay(edit money, [150, 200], purse, :treasury, 240, :tax) == 0
  expect counts(money, :treasury) == [100, 20]
}

test "a good coin that's cried up far enough becomes the one to spend" {
  var money = farmers_with([24, 18])
  money.proclaim(0, 3)
  expect pay(edit money, [240, 180], purse, :treasury, 30, :tax) == 0
  expect counts(money, :treasury) == [10, 0]
}

test "what can't be paid is reported" {
  var money = farmers_with([24, 12])
  expect pay(edit money, [240, 120], purse, :treasury, 450, :tax) == 50
  expect counts(money, purse) == [0, 0]
}

test "what's really in the coins has no say in which are spent" (
  issues: [(coinage.Grains, coinage.Grains, Belief); 4],
  due: u16,
) {
  var one = farmers_with(issues.map(issue => issue.0))
  var other = farmers_with(issues.map(issue => issue.1))
  beliefs = issues.map(issue => issue.2)
  _ = pay(edit one, beliefs, purse, :treasury, due % 900, :tax)
  _ = pay(edit other, beliefs, purse, :treasury, due % 900, :tax)
  expect counts(one, purse) == counts(other, purse)
}

test "foreigners count the real silver, whatever the payer believes" {
  var money = farmers_with([24, 12])
  pay_by_weight(edit money, [150, 200], purse, 1440)
  expect counts(money, :abroad) == [10, 100]
}

test "the payee gets what's due, to within a coin, or all that there is" (
  issues: [(coinage.Face, Belief); 3],
  amount: u16,
) {
  var money = farmers_with([24, 18, 12])
  for id, issue in issues { money.proclaim(id, issue.0) }
  due = Int(amount) % 1300
  had = money.value_at(purse)
  unpaid = pay(edit money, issues.map(issue => issue.1), purse, :treasury, due, :tax)
  paid = money.value_at(:treasury)
  expect paid + money.value_at(purse) == had
  expect if due > had {
    paid == had and unpaid == due - had
  } else {
    unpaid == 0 and 0 <= paid - due < 4
  }
}

test "a poor halfpenny goes first, even if the coin after it would have covered the debt" {
  var money = farmers_with([1, 24])
  money.proclaim(0, 1)
  money.proclaim(1, 4)
  expect pay(edit money, [10, 240], purse, :treasury, 101, :tax) == 0
  expect counts(money, :treasury) == [100, 1]
}
