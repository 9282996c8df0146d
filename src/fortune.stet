// What each year brings. The king is told at its start, so he can plan around it.
import random

// `years` is how often it comes after the opening years. `leaks` is how many the weather opens.
// Open ones breed, and a neglected course falls, only if it `is_wet`. `scrutiny` is added to
// everyone's shrewdness. The other columns are percentages of the usual.
pub table Fortune | years: Size | leaks: Size | wages: Size | rent: Size | toll: Size
    | scrutiny: Size | is_wet: Bool {
  calm      | 3 | 2 | 100 | 100 | 100 | 0  | true
  gales     | 1 | 5 | 100 | 100 | 100 | 0  | true
  drought   | 1 | 0 | 100 | 70  | 100 | 0  | false
  raiders   | 1 | 2 | 150 | 100 | 100 | 0  | true
  plenty    | 2 | 2 | 100 | 140 | 100 | 0  | true
  pirates   | 1 | 2 | 100 | 100 | 0   | 0  | true
  wool_boom | 1 | 2 | 100 | 100 | 400 | 0  | true
  assayer   | 2 | 2 | 100 | 100 | 100 | 40 | true
}

pub table omen(fortune: Fortune) -> Str {
  :calm      => "The almanac promises a quiet year, with rain."
  :gales     => "The almanac promises gales. The roof will suffer."
  :drought   => "Drought. The roof will keep, but the farmers' rent will fall short."
  :raiders   => "Raiders are on the border, and the soldiers want half as much again."
  :plenty    => "The barley stands tall, and the farmers will owe more rent."
  :pirates   => "Pirates hold the strait. No toll of bullion will come this year."
  :wool_boom => "All Flanders wants wool. The toll will bring four times the bullion."
  :assayer   => "A Lombard is touring the fairs with his scales. Cheats will be found out."
}

// Every reign starts badly, since an early windfall would spare the king any reason to cheat.
const opening: List<Fortune> = [:calm, :raiders, :gales]

// Returns a fortune for each year. Every reign has the same ones, in an order set by the seed.
pub fn deal(seed: u32) -> List<Fortune> {
  var later = Fortune.all.flat_map(fortune => List.filled(fortune.years, fortune))
  var rng = random.new(seed)
  rng.shuffle(edit later)
  opening + later
}
