// Reads a line that the player typed.
import ./coinage { Face, Grains, penny }
import ./crown { Order }

pub type Command = order(Order) | next | look | coins | account | follow(year: Size) | help | quit

pub table Mistake | advice: Str {
  unknown         | "The clerk doesn't know that order. Type help for those he does."
  grains          | "A penny holds from 1 to 24 grains of silver, as in: mint 20"
  issue           | "Name an issue as the account does, such as old or y3."
  amount          | "An amount is a whole number, such as 250."
  pence           | "A sum is in pence and halfpence, such as 250 or 250.5d."
  face            | "A coin can be worth 0.5, 1, 1.5 or 2d, as in: proclaim old 1.5"
}

// Commas may stand only where the game prints its own, so that 12,5 isn't taken for 125.
fn parse_amount(word: Str) -> Size {
  number = word.replace(",", "").parse_digits(10) else fail Mistake.amount
  if word.contains(",") and word != number.with_commas() { fail Mistake.amount }
  Size.of(number) else fail Mistake.amount
}

// Reads a sum such as 250, 2.00, 1.5d or .50, and returns it in halfpence.
fn parse_pence(word: Str) -> Size {
  (whole, fraction) = word.trim_suffix("d").cut('.')
  halfpence = match fraction else "0" {
    "0" | "00" => 0
    "5" | "50" => 1
    else => fail Mistake.pence  // Even 1.500 is refused, since some would mean 1,500 by it.
  }

  if whole.is_empty() and halfpence == 1 { return 1 }
  pence = parse_amount(whole) catch _ { fail Mistake.pence }
  Size.of(pence * penny + halfpence) else fail Mistake.pence
}

fn parse_face(word: Str) -> Face { Face.of(parse_pence(word)) else fail Mistake.face }

fn parse_grains(word: Str) -> Grains {
  number = word.parse_digits(10) else fail Mistake.grains
  Grains.of(number) else fail Mistake.grains
}

// Returns the year of an issue that's named as the account names it, which is never y0 or y03.
fn parse_issue(word: Str) -> Size {
  // A number alone never names an issue, so an amount can't be taken for one.
  claim if word.parse_digits(10) is not none { fails }

  if word == "old" { return 0 }
  digits = word.strip_prefix("y") else fail Mistake.issue
  if digits.starts_with("0") { fail Mistake.issue }
  year = digits.parse_digits(10) else fail Mistake.issue
  Size.of(year) else fail Mistake.issue
}

pub fn parse(line: Str) -> Command {
  lower = line.lower_ascii()
  match lower.words().list() {
    ["mint"] | ["remint"] => fail Mistake.grains
    ["mint", grains] | ["mint", grains, "all"] => :order(:mint(parse_grains(grains), none))
    ["mint", grains, coins] => :order(:mint(parse_grains(grains), parse_amount(coins)))
    ["remint", grains] | ["remint", grains, "all"] => :order(:remint(parse_grains(grains), none))
    ["remint", grains, coins] => :order(:remint(parse_grains(grains), parse_amount(coins)))
    ["melt"] | ["recall"] | ["follow"] => fail Mistake.issue
    ["melt", "all"] => :order(:melt_all)
    ["melt", issue] | ["melt", issue, "all"] => :order(:melt(parse_issue(issue), none))
    ["melt", issue, coins] => :order(:melt(parse_issue(issue), parse_amount(coins)))
    ["pay"] | ["pay", "all"] => :order(:pay(none))
    ["pay", pence] => :order(:pay(parse_pence(pence)))
    ["repair"] | ["repair", "all"] => :order(:repair(none))
    ["repair", leaks] => :order(:repair(parse_amount(leaks)))
    ["build"] | ["build", "all"] => :order(:build(none))
    ["build", courses] => :order(:build(parse_amount(courses)))
    ["recall", issue] => :order(:recall(parse_issue(issue)))
    ["proclaim"] | ["proclaim", _] => fail Mistake.face
    ["proclaim", issue, pence] => :order(:proclaim(parse_issue(issue), parse_face(pence)))
    ["next"] => :next
    ["look"] => :look
    ["coins"] => :coins
    ["account"] => :account
    ["follow", issue] => :follow(parse_issue(issue))
    ["help"] | ["?"] => :help
    ["quit"] => :quit
    else => fail Mistake.unknown
  }
}
