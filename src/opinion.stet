// What people believe is in a coin, and what they charge because of it.
import ./coinage { Face, Grains, full_weight, penny }
import ./estates { Estate }

pub type Belief = Int where 10 <= it <= 10 * full_weight  // Tenths of a grain in one coin.
pub type Worth = Int where 30 <= it <= 2880               // Sixtieths of a grain for each 1d.
pub type Price = Int where 100 <= it <= 4800              // A percentage of the coronation's price.

pub const coronation_price: Price = 100

pub fn truth(grains: Grains) -> Belief { 10 * grains }

// The silver that a coin is believed to hold for each penny of its proclaimed value. The odd unit
// lets every face divide it exactly.
pub fn worth(belief: Belief, face: Face) -> Worth {
  claim result * face == belief * 12

  belief * 12 / face
}

// A new penny is taken to be like the usual ones, unless it looks too different.
pub fn first_impression(estate: Estate, usual: Belief, grains: Grains) -> Belief {
  claim (result - truth(grains)).abs() <= 10 * estate.fooled_by
  claim if (usual - truth(grains)).abs() <= 10 * estate.fooled_by { result == usual }
  claim if usual > truth(grains) + 10 * estate.fooled_by {
    result == truth(grains) + 10 * estate.fooled_by
  }

  claim if usual < truth(grains) - 10 * estate.fooled_by {
    result == truth(grains) - 10 * estate.fooled_by
  }

  usual.clamp(truth(grains) - 10 * estate.fooled_by, truth(grains) + 10 * estate.fooled_by)
}

// Closes a percentage of the gap to the target. It rounds toward the target, so it gets there.
fn approach(from: Int, target: Int, percent: Size) -> Int {
  require percent <= 100

  gap = target - from
  from + gap.sign() * (gap.abs() * percent).ceil_div(100)
}

// What's believed of a coin after a year of handling it.
pub fn learn(belief: Belief, grains: Grains, percent: Size) -> Belief {
  require 1 <= percent <= 100
  claim if belief > 10 * grains { 10 * grains <= result < belief }
  claim if belief < 10 * grains { belief < result <= 10 * grains }
  claim if belief == 10 * grains { result == belief }

  approach(belief, truth(grains), percent)
}

const repricing_percent = 50  // How much of the gap to a fair price is closed in a year.

// Sellers move their price halfway to the one that would bring in as much silver as it used to.
// They never go below the coronation's price. If they did, a king could halve his wage bill for
// good by crying the coin down, while his rents stayed the same.
pub fn reprice(price: Price, takings: Worth) -> Price {
  spec fair = max(144_000 / takings, 100)
  claim if price < fair {
    price < result <= fair
  } else if price > fair {
    fair <= result < price
  } else {
    result == price
  }

  // It goes halfway.
  claim (result - price).abs() == ((fair - price).abs() + 1) / 2

  // Pennies that are believed honest never push a price above the coronation's.
  claim if takings >= 1440 { result <= max(price, 100) }

  as_before = coronation_price * worth(truth(full_weight), penny) / takings
  approach(price, max(as_before, coronation_price), repricing_percent)
}

// What something costs now, in halfpence, if it cost `pence` at the coronation.
pub fn cost(pence: Size, price: Price) -> Size { pence * penny * price / 100 }
