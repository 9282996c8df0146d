import server/scenarios
import ./court
import ./main { answers, play }
import ./realm { Realm }
import ./wording

test "orders are read in any case, with any spacing" {
  expect parse("mint 18") == :order(:mint(18, none))
  expect parse("  MINT   1\t1,200 ") == :order(:mint(1, 1200))
  expect parse("melt all") == :order(:melt_all)
  expect parse("melt old 5") == :order(:melt(0, 5))
  expect parse("melt y3") == :order(:melt(3, none))
}

test "a mistake is named" {
  expect parse(each("mint", "mint 0", "mint 25", "mint -3", "mint 18.5")) fails :grains
  expect parse(each("mint 18 -1", "mint 18 ,", "melt old 99999999999999999999")) fails :amount
  expect parse(each("melt", "melt y", "melt crown", "melt 3")) fails :issue
  expect parse(each("dance", "mint 18 1 1", "quit now")) fails :unknown
}

test "a sum can be typed as the game prints it" {
  expect parse("pay 1,200.5d") == :order(:pay(2401))
  expect parse("pay 30") == :order(:pay(60))
  expect parse(each("pay 1.25", "pay 1.", "pay d", "pay -1", "pay 72057594037927936")) fails :pence
}

test "a coin can be proclaimed at a halfpenny to twopence" {
  expect parse("proclaim old 0.5") == :order(:proclaim(0, 1))
  expect parse("proclaim y2 2d") == :order(:proclaim(2, 4))
  expect parse(each("proclaim old", "proclaim old 0", "proclaim old 2.5")) fails :face
}

test "any amount or issue is either read or named as a mistake" (word: Text) {
  line =
    each("mint", "mint 9", "melt", "pay", "repair", "build", "recall", "proclaim old") + " " + word
  _ = parse(line) catch mistake {
    expect not mistake.advice.is_empty()
    return
  }
}

test "a stray comma is a mistake, and doesn't make another number" {
  expect parse(each("pay 12,5", "pay 1,.5")) fails :pence
  expect parse(each("melt old 1,5", "mint 18 1,00", "repair ,1,")) fails :amount
  expect parse("proclaim old 0,2") fails :pence
}

// Whether a word is plain digits, or has a comma before each group of three that counts thousands.
fn is_whole_number(word: Str) -> Bool {
  groups = word.split(',').list()
  groups.all(group => not group.is_empty() and group.bytes.all(byte => byte.is_digit()))
    and (groups.size == 1
      or (groups[0].size <= 3
        and groups[0][0] != '0'
        and groups[1..].all(group => group.size == 3)))
}

// Every word of up to `size` of these characters.
fn words_of(characters: [Str], size: Size) -> List<Text> {
  if size == 0 { return [""] }
  shorter = words_of(characters, size - 1)
  List.filled(1, "") + characters.flat_map(first => shorter.map(rest => first + rest))
}

test "an amount is read just when it's a well-formed number, and as that number" {
  for word in words_of(["0", "5", ","], 8) {
    if word.is_empty() { continue }
    if is_whole_number(word) {
      number = word.replace(",", "").to_int() else panic("not a number")
      expect parse("repair {word}") == :order(:repair(number))
      expect parse("build {word}") == :order(:build(number))
      expect parse("melt old {word}") == :order(:melt(0, number))
      expect parse("mint 9 {word}") == :order(:mint(9, number))
      expect parse("pay {word}.5d") == :order(:pay(2 * number + 1))
    } else {
      for order in ["repair", "build", "melt old", "mint 9"] {
        expect parse("{order} {word}") fails :amount
      }

      for order in ["pay", "proclaim old"] { expect parse("{order} {word}") fails :pence }
    }
  }
}

test "every sum that the game prints is read back" (halfpence: Size) {
  expect parse("pay {wording.money(halfpence)}") == :order(:pay(halfpence))
}

test "all means just what leaving the amount out does" (grains: Grains, issue: Size) {
  name = wording.issue_name(issue)
  for order in ["mint {grains}", "melt {name}", "melt old", "pay", "repair", "build"] {
    expect parse("{order} all") == parse(order) and parse("{order} ALL") == parse(order)
  }
}

test "all is a mistake wherever an amount can't be left out" {
  expect parse(each("mint all", "mint all all", "mint 25 all")) fails :grains
  expect parse(each("recall all", "follow all", "melt all all", "proclaim all 2")) fails :issue
  expect parse("proclaim old all") fails :pence
  expect parse(each("pay all all", "repair 2 all", "mint 20 5 all", "next all")) fails :unknown
}

test "remint is read as mint is, mistakes and all" (word: Text) {
  grains = each("", "1", "24", "0", "25", "all", word[..])
  coins = each("", "0", "all", "1,200", "12,5", "many", "1 1", word[..])
  command = parse("mint {grains} {coins}") catch mistake {
    _ = parse("remint {grains} {coins}") catch same {
      expect same == mistake
      return
    }

    panic("only mint was a mistake")
  }

  :order(:mint(silver, amount)) = command else panic("not an order to mint")
  expect parse("remint {grains} {coins}") == :order(:remint(silver, amount))
}

test "an order takes a word for an issue just when the account would print that word" {
  names = Map.of(List.filled_by(10_000, year => year), year => (wording.issue_name(year), year))
  for word in words_of(["old", "y", "0", "1", "9", ",", "-"], 4) {
    if word.is_empty() { continue }
    if names.get(word) is some(year) {
      expect parse("melt {word}") == :order(:melt(year, none))
      expect parse("melt {word} 5") == :order(:melt(year, 5))
      expect parse("recall {word}") == :order(:recall(year))
      expect parse("proclaim {word} 2") == :order(:proclaim(year, 4))
      expect parse("follow {word}") == :follow(year)
    } else {
      for order in ["melt _", "melt _ all", "melt _ 5", "recall _", "proclaim _ 2", "follow _"] {
        expect parse(order.replace("_", word)) fails :issue
      }
    }
  }
}

// The halfpence that a word spells, found by trying every ending that a sum may have.
fn sum_spelled(word: Str) -> Int? {
  for unit in ["", "d"] {
    for (fraction, halfpence) in [("", 0), (".0", 0), (".00", 0), (".5", 1), (".50", 1)] {
      pence = word.strip_suffix(fraction + unit) else continue
      if pence.is_empty() and halfpence == 1 { return 1 }
      if is_whole_number(pence) { return 2 * (try pence.replace(",", "").to_int()) + halfpence }
    }
  }

  none
}

test "a sum is read just when it's spelled in pence and halfpence, and as that sum" {
  for pence in ["", "1,200", "12,5"] {
    for rest in words_of(["0", "1", "5", ".", "d"], 5) {
      word = pence + rest
      if word.is_empty() { continue }
      if sum_spelled(word) is some(halfpence) {
        expect parse("pay {word}") == :order(:pay(halfpence))
        if Face.of(halfpence) is some(face) {
          expect parse("proclaim old {word}") == :order(:proclaim(0, face))
        } else {
          expect parse("proclaim old {word}") fails :face
        }
      } else {
        for order in ["pay", "proclaim old"] { expect parse("{order} {word}") fails :pence }
      }
    }
  }
}

test "grains, coins, leaks and courses take no fraction" {
  word = each("", "2") + each(".0", ".00", ".5", ".50")
  expect parse("{each("mint", "remint")} {word}") fails :grains
  for order in ["mint 9", "remint 9", "melt old", "repair", "build"] {
    expect parse("{order} {word}") fails :amount
  }
}

test "all does as much as can be done, and is refused as the bare order is" with scenarios {
  output = play("mint 20 all\npay all\nrepair all\nmelt old all\nrepair all\n")
  expect output.contains("The mint strikes 480 pennies of 20 grains.")
  expect output.contains("The soldiers take 900d")
  expect output.contains("The masons mend 4 leaks for 400d, leaving 7.")
  expect output.contains("You melt 80 pennies down to 1,920 grains.")
  expect output.ends_with("That takes 100d, which is more than the treasury holds.\n")
  expect output == play("mint 20\npay\nrepair\nmelt old\nrepair\n")
}

test "all in place of grains, an issue or a coin's value changes nothing" with scenarios {
  output = play("mint all\nrecall all\nproclaim old all\nlook\n")
  mistakes: List<Mistake> = [:grains, :issue, :pence]
  advice = mistakes.map(mistake => mistake.advice).join("\n")
  expect output.ends_with("{advice}\n{court.situation(Realm.new(29))}\n")
}

test "a number alone names no issue, and nor does y0" with scenarios {
  order = each("melt 0", "melt y0", "melt 0 5", "proclaim 0 2", "recall 0", "follow 0")
  expect answers("{order}\nlook\n") == "{Mistake.issue.advice}\n{answers("look\n")}"
}

test "a sum may end in .0, .00 or .50, and a halfpenny needs no pence" with scenarios {
  output = answers("pay 2.0\npay 1.50\npay .5\npay 10.00d\nproclaim old 1.50\n")
  owed = output.lines().filter_map(line => line.cut_text("and are owed ").1)
  expect owed == ["898d.", "896d.", "895d.", "885d."]
  expect output.contains("(Treasury 1,327.5d,")
  expect answers("proclaim old .5\n").starts_with("The heralds cry the old penny at 0.5d.")
}

test "other fractions are mistakes, and so is any fraction of a grain or a leak" with scenarios {
  expect answers("pay {each("1.25", "1.05", "1.500", "2.", ".")}\n") == Mistake.pence.advice
  expect answers("mint 20.0\n") == Mistake.grains.advice
  expect answers("repair 1.0\n") == Mistake.amount.advice
}
