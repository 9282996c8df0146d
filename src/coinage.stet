// Where every grain of silver is. Only this module can strike, melt or move a coin, and it writes
// each such step in a journal, from which the annual account is drawn.
import ./estates { Estate }

pub const all_silver = 240_000  // The grains in the realm and abroad together.
pub const full_weight = 24      // The grains in an honest penny.

pub type Grains = Int where 1 <= it <= full_weight
pub type Face = Int where 1 <= it <= 4  // A coin's proclaimed value, in halfpence.
pub const penny: Face = 2

pub type Place = treasury | purse(Estate) | hoard(Estate) | abroad

fn slot(place: Place) -> Int {
  match place {
    :treasury => 0
    :purse(estate) => 1 + Int(estate)
    :hoard(estate) => 4 + Int(estate)
    :abroad => 7
  }
}

// The pennies of one year. Those that the king inherited are of year 0.
pub type Issue {
  pub readonly year: Size,
  pub readonly grains: Grains,
  pub readonly face: Face = penny,
  held: [Size; 8] = [0; 8],
}

pub fn Issue.at(self, place: Place) -> Size { @held[slot(place)] }

spec fn silver_in(issue: Issue) -> Int { issue.grains * issue.held.sum() }

// Whether coins have only gone from one place to another, with none made, lost or changed.
pub spec fn only_moved(before: [Issue], after: [Issue], from: Place, to: Place) -> Bool {
  after.size == before.size and every id in 0..before.size {
    after[id].grains == before[id].grains
      and after[id].face == before[id].face
      and after[id].at(from) <= before[id].at(from)
      and after[id].at(from) + after[id].at(to) == before[id].at(from) + before[id].at(to)
      and every place: Place {
        place == from or place == to or after[id].at(place) == before[id].at(place)
      }
  }
}

pub type Purpose = trade | saving | tax | recall
pub type Step = struck | melted | moved(from: Place, to: Place, purpose: Purpose)
pub data Entry { issue: Size, coins: Size, step: Step }

// Issues are never removed, so an issue's position in `issues` identifies it.
pub type Coinage {
  pub readonly issues: List<Issue> = [],
  pub readonly bullion: Size,      // The crown's bars, in grains.
  pub readonly bars_abroad: Size,  // Exported bars, in grains.
  pub readonly journal: List<Entry> = [],
}
  // Silver is conserved to the grain.
  claim @issues.sum(issue => silver_in(issue)) + @bullion + @bars_abroad == all_silver

  // No issue is forgotten, and none ever gains or loses silver per coin.
  claim every method {
    @issues.size >= (old @issues).size
      and every id in 0..(old @issues).size { @issues[id].grains == (old @issues)[id].grains }
  }

// All the silver starts abroad, in bars.
pub fn Coinage.new() -> Coinage { Coinage { bullion: 0, bars_abroad: all_silver } }

pub fn Coinage.import_bars(edit self, grains: Size) {
  require grains <= @bars_abroad
  claim @bullion == old @bullion + grains and @issues == old @issues

  @bars_abroad -= grains
  @bullion += grains
}

// Starts an issue that has no coins yet, and returns its position.
pub fn Coinage.cut_dies(edit self, year: Size, grains: Grains) -> Size {
  claim result == (old @issues).size and @issues == old @issues + [Issue { year, grains }]

  @issues.push(Issue { year, grains })
  @issues.size - 1
}

// Turns the crown's bullion into coins in the treasury.
pub fn Coinage.strike(edit self, id: Size, coins: Size) {
  require id < @issues.size and coins * @issues[id].grains <= @bullion
  claim @issues[id].at(:treasury) == (old @issues)[id].at(:treasury) + coins
  claim @bullion == old @bullion - coins * @issues[id].grains

  @bullion -= coins * @issues[id].grains
  @issues[id].held[slot(:treasury)] += coins
  @journal.push(Entry { issue: id, coins, step: :struck })
}

// Turns coins in the treasury into bullion, by their real content and not their face.
pub fn Coinage.melt(edit self, id: Size, coins: Size) {
  require id < @issues.size and coins <= @issues[id].at(:treasury)
  claim @issues[id].at(:treasury) == (old @issues)[id].at(:treasury) - coins
  claim @bullion == old @bullion + coins * (old @issues)[id].grains

  @issues[id].held[slot(:treasury)] -= coins
  @bullion += coins * @issues[id].grains
  @journal.push(Entry { issue: id, coins, step: :melted })
}

pub fn Coinage.move(edit self, id: Size, coins: Size, from: Place, to: Place, purpose: Purpose) {
  require id < @issues.size and from != to and coins <= @issues[id].at(from)
  claim @issues[id].at(from) == (old @issues)[id].at(from) - coins
  claim @issues[id].at(to) == (old @issues)[id].at(to) + coins
  claim only_moved(old @issues, @issues, from, to)
  claim every other in 0..@issues.size { other == id or @issues[other] == (old @issues)[other] }

  if coins == 0 { return }
  @issues[id].held[slot(from)] -= coins
  @issues[id].held[slot(to)] += coins
  @journal.push(Entry { issue: id, coins, step: :moved(from, to, purpose) })
}

pub fn Coinage.proclaim(edit self, id: Size, face: Face) {
  require id < @issues.size
  claim @issues[id] == Issue { ..(old @issues)[id], face }

  @issues[id].face = face
}

pub fn Coinage.clear_journal(edit self) { @journal.clear() }

pub spec fn paid_in_trade(journal: [Entry], id: Int, place: Place) -> Int {
  claim result >= 0

  journal.sum(entry => match entry.step {
    :moved(_, to, :trade) if entry.issue == id and to == place => entry.coins
    else => 0
  })
}

// The coins of an issue that the journal shows being paid into a place in trade.
pub fn Coinage.received(self, id: Size, place: Place) -> Int {
  claim result == paid_in_trade(@journal, id, place)

  @journal
    .filter(entry => entry.issue == id and entry.step is :moved(_, to, :trade) and to == place)
    .sum(entry => entry.coins)
}

// The proclaimed value of the coins in a place, in halfpence.
pub fn Coinage.value_at(self, place: Place) -> Int {
  @issues.sum(issue => issue.at(place) * issue.face)
}

// The silver in the coins in a place, in grains.
pub fn Coinage.silver_at(self, place: Place) -> Int {
  @issues.sum(issue => issue.at(place) * issue.grains)
}
