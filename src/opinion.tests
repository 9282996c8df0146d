test "a small cheat passes at first, and a large one doesn't" {
  expect first_impression(each(Estate.all), 240, 20) == 240
  expect first_impression(:merchants, 240, 10) == 140
  expect first_impression(:farmers, 240, 10) == 180
}

test "an honest penny is doubted after bad ones" {
  expect first_impression(:farmers, 120, 24) == 160
}

test "the truth comes out in the end" (first: Belief, grains: Grains, estate: Estate) {
  var belief = first
  for _ in 0..25 { belief = learn(belief, grains, estate.shrewdness) }
  expect belief == 10 * grains
}

test "prices double once half the silver is known to be gone" {
  var price: Price = reprice(100, worth(120, penny))
  expect price == 150
  for _ in 0..6 { price = reprice(price, worth(120, penny)) }
  expect price == 200 and cost(30, price) == 120
}

expect worth(240, 4) == worth(120, penny)

test "a coin that's cried down doesn't bring prices below the coronation's" {
  expect reprice(100, worth(240, 1)) == 100 and reprice(200, worth(240, 1)) == 150
}
