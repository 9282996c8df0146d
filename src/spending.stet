// Which coins leave a purse. This module isn't told what's really in them, only how their owner
// ranks them.

pub type Value = Int where it >= 1

// The coins of one issue in a purse. `value` is how much of a debt each one settles, and `dearness`
// is how much its owner would like to keep it.
pub data Stack { coins: Size, value: Value, dearness: Int }

// Less dear coins are spent first. A tie goes to the later stack, since people would sooner keep a
// coin that they know.
pub spec fn goes_before(stacks: [Stack], one: Int, other: Int) -> Bool {
  stacks[one].dearness < stacks[other].dearness
    or (stacks[one].dearness == stacks[other].dearness and one > other)
}

// Returns the first stack in that order that has coins left.
fn next_to_spend(stacks: [Stack], spent: [Size]) -> Size? {
  require spent.size == stacks.size
  claim if result is some(chosen) {
    chosen < stacks.size and spent[chosen] < stacks[chosen].coins
  }

  claim every id in 0..stacks.size {
    if spent[id] < stacks[id].coins {
      result is some(chosen) and not goes_before(stacks, id, chosen)
    }
  }

  var chosen: Size? = none
  for id, stack in stacks {
    if spent[id] >= stack.coins { continue }
    if chosen is some(best) and stacks[best].dearness < stack.dearness { continue }
    chosen = id
  }

  chosen
}

pub spec fn value_of(stacks: [Stack], spent: [Size]) -> Int {
  range_list(0, min(stacks.size, spent.size)).sum(id => spent[id] * stacks[id].value)
}

// How much of a debt these coins settle.
pub fn total(stacks: [Stack], spent: [Size]) -> Size {
  require spent.size == stacks.size
  claim result == value_of(stacks, spent)

  List.filled_by(spent.size, id => spent[id] * stacks[id].value).sum()
}

// Returns how many coins of each stack go to settle a debt. Nobody gives change.
pub fn choose(stacks: [Stack], due: Size) -> List<Size> {
  claim result.size == stacks.size
  claim every id in 0..stacks.size { result[id] <= stacks[id].coins }
  claim if due == 0 {
    every coins in result { coins == 0 }
  }

  // No coin is spent while one that goes before it stays in the purse.
  claim every id in 0..stacks.size, other in 0..stacks.size {
    if result[id] > 0 and goes_before(stacks, other, id) { result[other] == stacks[other].coins }
  }

  // The debt is settled, or else the purse is empty.
  claim value_of(stacks, result) >= due
    or every id in 0..stacks.size { result[id] == stacks[id].coins }

  // It's overpaid by less than one of the coins that were handed over.
  claim value_of(stacks, result) <= due or any id in 0..stacks.size {
    result[id] > 0 and value_of(stacks, result) - stacks[id].value < due
  }

  var spent: List<Size> = List.filled(stacks.size, 0), owed: Int = due
  while owed > 0 {
    invariant spent.size == stacks.size and owed == due - value_of(stacks, spent)
    invariant owed >= 0
      or any id in 0..stacks.size { spent[id] > 0 and owed + stacks[id].value > 0 }

    id = next_to_spend(stacks, spent) else break
    coins = min(stacks[id].coins - spent[id], owed.ceil_div(stacks[id].value))
    spec before = spent
    spent[id] += coins
    proof sum_differs_at(
      range_list(0, stacks.size),
      id,
      at => spent[at] * stacks[at].value,
      at => before[at] * stacks[at].value,
    )
    owed -= coins * stacks[id].value
  }

  spent
}
