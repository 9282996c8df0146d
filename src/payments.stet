// Moves coins from one holder to another, in the order that the payer would choose.
import ./coinage { Coinage, Issue, Place, Purpose, only_moved }
import ./opinion { Belief, truth, worth }
import ./spending { Stack }

// The beliefs of someone who isn't deceived, such as the king.
pub fn true_beliefs(coinage: Coinage) -> List<Belief> {
  coinage.issues.map(issue => truth(issue.grains))
}

fn hand_over(edit coinage: Coinage, coins: [Size], from: Place, to: Place, purpose: Purpose) {
  require coins.size == coinage.issues.size and from != to
  claim only_moved((old coinage).issues, coinage.issues, from, to)
  claim if every count in coins { count == 0 } { coinage.issues == (old coinage).issues }
  claim every id in 0..coins.size {
    coinage.issues[id].at(from) == (old coinage).issues[id].at(from) - coins[id]
      and coinage.issues[id].at(to) == (old coinage).issues[id].at(to) + coins[id]
  }

  for id, count in coins {
    invariant if every each in coins { each == 0 } { coinage.issues == (old coinage).issues }
    invariant only_moved((old coinage).issues, coinage.issues, from, to)
    invariant every each in 0..coins.size {
      coinage.issues[each].at(from)
        == (old coinage).issues[each].at(from) - if each < id { coins[each] } else { 0 }
    }

    coinage.move(id, count, from, to, purpose)
  }
}

// Whether one issue is believed to hold less silver than another, for its proclaimed value.
pub spec fn seems_poorer(issues: [Issue], beliefs: [Belief], poorer: Int, better: Int) -> Bool {
  beliefs[poorer] * issues[better].face < beliefs[better] * issues[poorer].face
}

// Whether one issue should be spent before another. Of two that seem alike, the newer goes first.
pub spec fn is_spent_sooner(issues: [Issue], beliefs: [Belief], one: Int, other: Int) -> Bool {
  seems_poorer(issues, beliefs, one, other)
    or (one > other and not seems_poorer(issues, beliefs, other, one))
}

// How much the proclaimed value of the coins in a place has grown.
pub spec fn value_gained(before: [Issue], after: [Issue], place: Place) -> Int {
  after.sum(issue => issue.at(place) * issue.face)
    - before.sum(issue => issue.at(place) * issue.face)
}

// Foreigners ignore proclamations and weigh what they're given. So a debt to them is in grains, and
// the payer sends the coins that seem to have the most silver for their value at home.
pub fn pay_by_weight(edit coinage: Coinage, beliefs: [Belief], from: Place, grains: Size) {
  require beliefs.size == coinage.issues.size and from != :abroad
  claim only_moved((old coinage).issues, coinage.issues, from, :abroad)

  // No coin is shipped while its owner holds one that they believe is better.
  claim every shipped in 0..beliefs.size, better in 0..beliefs.size {
    if coinage.issues[shipped].at(from) < (old coinage).issues[shipped].at(from)
        and seems_poorer((old coinage).issues, beliefs, shipped, better) {
      coinage.issues[better].at(from) == 0
    }
  }

  // The foreigners get their silver, by less than one coin too much, or else all that there is.
  claim min(grains, (old coinage).silver_at(from))
    <= coinage.silver_at(:abroad) - (old coinage).silver_at(:abroad)
    < grains + 24

  stacks = List.filled_by(beliefs.size, id => {
    issue = coinage.issues[id]
    Stack { coins: issue.at(from), value: issue.grains, dearness: -worth(beliefs[id], issue.face) }
  })

  coins = spending.choose(stacks, grains)
  hand_over(edit coinage, coins, from, :abroad, :trade)
  proof adds_up(
    (old coinage).issues,
    coinage.issues,
    stacks,
    coins,
    from,
    :abroad,
    issue => issue.grains,
  )
}

// The coins in a place, as their owner ranks them for a debt in halfpence.
fn stacks_at(issues: [Issue], beliefs: [Belief], place: Place) -> List<Stack> {
  List.filled_by(beliefs.size, id => {
    issue = issues[id]
    Stack { coins: issue.at(place), value: issue.face, dearness: worth(beliefs[id], issue.face) }
  })
}

// How many coins of each issue go to settle a debt in halfpence.
fn coins_for(issues: [Issue], beliefs: [Belief], from: Place, due: Size) -> List<Size> {
  spending.choose(stacks_at(issues, beliefs, from), due)
}

// The halfpence that `pay` would hand over, which can be more than is due, as nobody gives change.
pub fn outlay(issues: [Issue], beliefs: [Belief], from: Place, due: Size) -> Size {
  require beliefs.size == issues.size

  spending.total(stacks_at(issues, beliefs, from), coins_for(issues, beliefs, from, due))
}

// Pays a debt in halfpence at the proclaimed values, and returns what's left unpaid.
pub fn pay(
  edit coinage: Coinage,
  beliefs: [Belief],
  from: Place,
  to: Place,
  due: Size,
  purpose: Purpose,
) -> Size {
  require beliefs.size == coinage.issues.size and from != to
  claim only_moved((old coinage).issues, coinage.issues, from, to)

  // Nobody parts with a coin while they hold one that they believe is poorer.
  claim every spent in 0..beliefs.size, poorer in 0..beliefs.size {
    if coinage.issues[spent].at(from) < (old coinage).issues[spent].at(from)
        and is_spent_sooner((old coinage).issues, beliefs, poorer, spent) {
      coinage.issues[poorer].at(from) == 0
    }
  }

  // The payee gets what's due, or else all that there is, and the rest is reported as unpaid.
  claim result == max(due - (old coinage).value_at(from), 0)
  claim result == max(due - value_gained((old coinage).issues, coinage.issues, to), 0)
  claim if due == 0 { coinage.issues == (old coinage).issues }

  // `outlay` foretells what the payee gains, and the payer loses just that.
  spec was = (old coinage).issues
  claim if outlay(was, beliefs, from, due) returns paid {
    value_gained(was, coinage.issues, to) == paid
  }

  claim value_gained(was, coinage.issues, from) == -value_gained(was, coinage.issues, to)

  // They get too much only by less than one of the coins that they were handed.
  claim value_gained((old coinage).issues, coinage.issues, to) <= due or any id in 0..beliefs.size {
    coinage.issues[id].at(to) > (old coinage).issues[id].at(to)
      and value_gained((old coinage).issues, coinage.issues, to) < due + coinage.issues[id].face
  }

  spec stacks = stacks_at(coinage.issues, beliefs, from)
  unpaid = max(due - coinage.value_at(from), 0)
  coins = coins_for(coinage.issues, beliefs, from, due)
  prove stacks == stacks_at(was, beliefs, from)
  prove coins == coins_for(was, beliefs, from, due)
  prove if outlay(was, beliefs, from, due) returns paid { paid == spending.value_of(stacks, coins) }
  hand_over(edit coinage, coins, from, to, purpose)
  proof adds_up((old coinage).issues, coinage.issues, stacks, coins, from, to, issue => issue.face)
  prove value_gained(was, coinage.issues, to) == spending.value_of(stacks, coins)
  unpaid
}

// The payee gains the value of the coins that were chosen, and the payer loses it. That's never
// more than the payer had, and it's all of that if every coin was chosen.
proof fn adds_up(
  before: [Issue],
  after: [Issue],
  stacks: [Stack],
  coins: [Size],
  from: Place,
  to: Place,
  value: fn(Issue) -> Int,
) {
  require after.size == before.size and stacks.size == before.size and coins.size == before.size
  require every id in 0..before.size {
    value(before[id]) == stacks[id].value
      and value(after[id]) == stacks[id].value
      and coins[id] <= before[id].at(from)
      and after[id].at(to) == before[id].at(to) + coins[id]
      and after[id].at(from) == before[id].at(from) - coins[id]
  }

  spec had = before.sum(issue => issue.at(from) * value(issue))
  spec paid = spending.value_of(stacks, coins)
  claim after.sum(issue => issue.at(to) * value(issue))
    == before.sum(issue => issue.at(to) * value(issue)) + paid
  claim after.sum(issue => issue.at(from) * value(issue)) == had - paid
  claim paid <= had
  claim if every id in 0..before.size { coins[id] == before[id].at(from) } { paid == had }

  prove every id in 0..before.size {
    after[id].at(to) * value(after[id])
      == before[id].at(to) * value(before[id]) + coins[id] * stacks[id].value
  }

  prove every id in 0..before.size {
    after[id].at(from) * value(after[id])
      == before[id].at(from) * value(before[id]) - coins[id] * stacks[id].value
  }

  sum_le(
    range_list(0, before.size),
    id => coins[id] * stacks[id].value,
    id => before[id].at(from) * value(before[id]),
  )
}

// A payment leaves the value in every other place as it was.
pub proof fn others_gain_nothing(
  before: [Issue],
  after: [Issue],
  from: Place,
  to: Place,
  other: Place,
) {
  require only_moved(before, after, from, to) and other != from and other != to
  claim value_gained(before, after, other) == 0
}
