// Moves coins from one holder to another, in the order that the payer would choose.
import ./coinage { Coinage, Issue, Place, Purpose }
import ./opinion { Belief, truth, worth }
import ./spending { Stack }

// The beliefs of someone who isn't deceived, such as the king.
pub fn true_beliefs(coinage: Coinage) -> List<Belief> {
  coinage.issues.map(issue => truth(issue.grains))
}

fn hand_over(edit coinage: Coinage, coins: [Size], from: Place, to: Place, purpose: Purpose) {
  require coins.size == coinage.issues.size and from != to
  claim coinage.issues.size == coins.size
  claim every id in 0..coins.size {
    coinage.issues[id].at(from) == (old coinage).issues[id].at(from) - coins[id]
      and coinage.issues[id].at(to) == (old coinage).issues[id].at(to) + coins[id]
  }

  for id, count in coins { coinage.move(id, count, from, to, purpose) }
}

// Whether one issue is believed to hold less silver than another, for its proclaimed value.
spec fn seems_poorer(issues: [Issue], beliefs: [Belief], poorer: Int, better: Int) -> Bool {
  beliefs[poorer] * issues[better].face < beliefs[better] * issues[poorer].face
}

// Foreigners ignore proclamations and weigh what they're given. So a debt to them is in grains, and
// the payer sends the coins that seem to have the most silver for their value at home.
pub fn pay_by_weight(edit coinage: Coinage, beliefs: [Belief], from: Place, grains: Size) {
  require beliefs.size == coinage.issues.size and from != :abroad

  // No coin is shipped while its owner holds one that they believe is better.
  claim every shipped in 0..beliefs.size, better in 0..beliefs.size {
    if coinage.issues[shipped].at(from) < (old coinage).issues[shipped].at(from)
        and seems_poorer((old coinage).issues, beliefs, shipped, better) {
      coinage.issues[better].at(from) == 0
    }
  }

  stacks = List.filled_by(beliefs.size, id => {
    issue = coinage.issues[id]
    Stack { coins: issue.at(from), value: issue.grains, dearness: -worth(beliefs[id], issue.face) }
  })

  hand_over(edit coinage, spending.choose(stacks, grains), from, :abroad, :trade)
}

// Pays a debt in halfpence at the proclaimed values, and returns what's left unpaid.
pub fn pay(
  edit coinage: Coinage,
  beliefs: [Belief],
  from: Place,
  to: Place,
  due: Size,
  purpose: Purpose,
) -> Size {
  require beliefs.size == coinage.issues.size and from != to

  // Nobody parts with a coin while they hold one that they believe is poorer.
  claim every spent in 0..beliefs.size, poorer in 0..beliefs.size {
    if coinage.issues[spent].at(from) < (old coinage).issues[spent].at(from)
        and seems_poorer((old coinage).issues, beliefs, poorer, spent) {
      coinage.issues[poorer].at(from) == 0
    }
  }

  stacks = List.filled_by(beliefs.size, id => {
    issue = coinage.issues[id]
    Stack { coins: issue.at(from), value: issue.face, dearness: worth(beliefs[id], issue.face) }
  })

  unpaid = max(due - coinage.value_at(from), 0)
  hand_over(edit coinage, spending.choose(stacks, due), from, to, purpose)
  unpaid
}
