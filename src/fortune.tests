import ./year

test "every reign starts calm, and has a fortune for each year" (seed: u32) {
  fortunes = deal(seed)
  expect fortunes.size == year.reign_years and fortunes[0] == :calm
  expect fortunes.count(fortune => fortune == :raiders) == 2
}

expect deal(1) != deal(2)
