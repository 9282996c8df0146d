const mixed_purse = [
  Stack { coins: 10, value: 2, dearness: 24 },
  Stack { coins: 3, value: 2, dearness: 12 },
  Stack { coins: 10, value: 4, dearness: 18 },
]

test "the poorest coins go first" {
  expect choose(mixed_purse, 4) == [0, 2, 0]
  expect choose(mixed_purse, 14) == [0, 3, 2]
  expect choose(mixed_purse, 48) == [1, 3, 10]
}

test "a debt that falls between two coins is rounded up" {
  expect choose(mixed_purse, 7) == [0, 3, 1]
}

test "a debt that's too large empties the purse, and no debt leaves it alone" {
  expect choose(mixed_purse, 1000) == [10, 3, 10]
  expect choose(mixed_purse, 0) == [0, 0, 0]
  expect choose([], 5).is_empty()
}

test "of two coins that seem alike, the newer goes first" {
  alike = Stack { coins: 5, value: 2, dearness: 24 }
  expect choose([alike, alike], 12) == [1, 5]
}
