import server/scenarios
import ./helpers { unwrapped }
import ./main { play }

// 1,000 pennies are struck, and some of them go everywhere.
fn travelled() -> Coinage {
  var money = Coinage.new()
  money.import_bars(20_000)
  id = money.cut_dies(3, 18)
  money.strike(id, 1000)
  money.melt(id, 10)
  money.move(id, 900, :treasury, :purse(:merchants), :trade)
  money.move(id, 300, :purse(:merchants), :hoard(:merchants), :saving)
  money.move(id, 40, :hoard(:merchants), :purse(:merchants), :saving)
  money.move(id, 200, :purse(:merchants), :abroad, :trade)
  money.move(id, 50, :abroad, :purse(:farmers), :trade)
  money.move(id, 7, :purse(:farmers), :treasury, :tax)
  money
}

test "each movement has its column" {
  expect by_issue(draw_up(travelled(), 3)).lines()[2].words().list()
    == ["y3", "990", "7", "300", "40", "200", "50", "97", "483", "260", "150"]
}

test "the silver is counted where it lies" {
  expect count_silver(travelled()).summary()
    == "Silver in grains: 15,120 coin + 2,180 bullion + 222,700 exported = 240,000."
}

test "an issue leaves the account the year after its last coin is melted" {
  var money = Coinage.new()
  money.import_bars(240)
  id = money.cut_dies(1, 24)
  money.strike(id, 10)
  money.melt(id, 10)
  expect draw_up(money, 1).size == 1
  money.clear_journal()
  expect draw_up(money, 2).is_empty()
}

test "the remarks compare the taxes with the hoards" {
  var money = travelled()
  id = money.cut_dies(4, 9)
  money.strike(id, 14)
  money.move(id, 14, :treasury, :purse(:farmers), :trade)
  money.move(id, 14, :purse(:farmers), :treasury, :tax)
  expect unwrapped(remarks(draw_up(money, 4)))
    == "The taxes came as 21 pennies, averaging 12.0 grains. Under the floorboards: 260 pennies, averaging 18.0."
  expect remarks([]) == "No taxes came in."
}

test "each year ends with an account, and an issue can be followed through them" with scenarios {
  output = play("account\nmint 18\nfollow y1\npay\nnext\nnext\nfollow y1\nfollow y2\n")
  expect output.contains("The first account is drawn up when this year ends.")
  expect output.contains("No account has mentioned that issue yet.")
  expect output.contains("The account for year 2") and output.count("= 240,000.") == 2
  expect output.contains("The travels of the y1 pennies:")
  expect output.contains("No such issue was ever struck.")
}

test "last year's account reads the same after this year's orders" with scenarios {
  output = play("pay\nnext\nmelt all\naccount\n")
  expect output.count("136,896 coin + 12,000 bullion + 91,104 exported") == 2
}
