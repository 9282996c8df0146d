// Where every grain of silver is. Only this module can strike, melt or move a coin, and it writes
// each such step in a journal, from which the annual account is drawn.
import ./estates { Estate }

pub const all_silver = 240_000  // The grains in the realm and abroad together.
pub const full_weight = 24      // The grains in an honest penny.

pub type Grains = Int where 1 <= it <= full_weight
pub type Face = Int where 1 <= it <= 4  // A coin's proclaimed value, in halfpence.
pub const penny: Face = 2

pub type Place = treasury | purse(Estate) | hoard(Estate) | abroad

fn slot(place: Place) -> Int {
  match place {
    :treasury => 0
    :purse(estate) => 1 + Int(estate)
    :hoard(estate) => 4 + Int(estate)
    :abroad => 7
  }
}

// The pennies of one year. Those that the king inherited are of year 0.
pub type Issue {
  pub readonly year: Size,
  pub readonly grains: Grains,
  pub readonly face: Face = penny,
  held: [Size; 8] = [0; 8],
}

pub fn Issue.at(self, place: Place) -> Size { @held[slot(place)] }

pub fn Issue.outside_treasury(self) -> Size { @held.sum() - @at(:treasury) }

spec fn silver_in(issue: Issue) -> Int { issue.grains * issue.held.sum() }

// Whether coins have only gone from one place to another, with none made, lost or changed.
pub spec fn only_moved(before: [Issue], after: [Issue], from: Place, to: Place) -> Bool {
  after.size == before.size and every id in 0..before.size {
    after[id].grains == before[id].grains
      and after[id].face == before[id].face
      and after[id].at(from) <= before[id].at(from)
      and after[id].at(from) + after[id].at(to) == before[id].at(from) + before[id].at(to)
      and every place: Place {
        place == from or place == to or after[id].at(place) == before[id].at(place)
      }
  }
}

pub type Purpose = trade | saving | tax | offering | recall
pub type Step = struck | melted | moved(from: Place, to: Place, purpose: Purpose)
pub data Entry { issue: Size, coins: Size, step: Step }

// The three counts of an issue that the annual account follows.
pub type Region = anywhere | hoards | abroad

pub spec fn Issue.within(self, region: Region) -> Int {
  hoarded = @at(:hoard(:farmers)) + @at(:hoard(:merchants)) + @at(:hoard(:soldiers))
  in_purses = @at(:purse(:farmers)) + @at(:purse(:merchants)) + @at(:purse(:soldiers))
  match region {
    :anywhere => @at(:treasury) + in_purses + hoarded + @at(:abroad)
    :hoards => hoarded
    :abroad => @at(:abroad)
  }
}

pub spec fn enters(step: Step, region: Region) -> Bool {
  match region {
    :anywhere => step is :struck
    :hoards => step is :moved(_, :hoard(_), _)
    :abroad => step is :moved(_, :abroad, _)
  }
}

pub spec fn leaves(step: Step, region: Region) -> Bool {
  match region {
    :anywhere => step is :melted
    :hoards => step is :moved(:hoard(_), _, _)
    :abroad => step is :moved(:abroad, _, _)
  }
}

// The coins of an issue that a journal shows entering a region, less those that it shows leaving.
pub spec fn net_flow(journal: [Entry], id: Int, region: Region) -> Int {
  journal.sum(entry => if entry.issue == id and enters(entry.step, region) {
    entry.coins
  } else {
    0
  })
    - journal.sum(entry => if entry.issue == id and leaves(entry.step, region) {
      entry.coins
    } else {
      0
    })
}

// Leaving one issue out of a journal cancels its flows, and keeps those of the others.
proof fn flow_without(journal: [Entry], forgotten: Int, id: Int, region: Region) {
  claim net_flow(journal.filter(entry => entry.issue != forgotten), id, region)
    == if id == forgotten { 0 } else { net_flow(journal, id, region) }

  if journal.size > 0 {
    flow_without(journal[..journal.size - 1], forgotten, id, region)
  }
}

// An issue that's newer than the journal started with no coins.
pub spec fn brought_forward(opening: [Issue], id: Int, region: Region) -> Int {
  if 0 <= id < opening.size { opening[id].within(region) } else { 0 }
}

// Issues are never removed, so an issue's position in `issues` identifies it.
pub type Coinage {
  pub readonly issues: List<Issue> = [],
  pub readonly bullion: Size,      // The crown's bars, in grains.
  pub readonly bars_abroad: Size,  // Exported bars, in grains.
  pub readonly journal: List<Entry> = [],
  pub readonly opening: List<Issue> = [],  // The issues when the journal was last cleared.
}
  // Silver is conserved to the grain.
  claim @issues.sum(issue => silver_in(issue)) + @bullion + @bars_abroad == all_silver

  // The journal explains every coin that has come or gone since it was cleared.
  claim @opening.size <= @issues.size
    and every id, issue in @opening { issue.year == @issues[id].year }
  claim every entry in @journal { entry.issue < @issues.size }
  claim every id in 0..@issues.size, region: Region {
    @issues[id].within(region)
      == brought_forward(@opening, id, region) + net_flow(@journal, id, region)
  }

  // The player names an issue by its year, so no two share one.
  claim every id in 0..@issues.size, earlier in 0..id { @issues[earlier].year != @issues[id].year }

  // No issue is forgotten, and none gains or loses silver per coin while any of its coins exists.
  claim every method {
    @issues.size >= (old @issues).size and every id in 0..(old @issues).size {
      @issues[id].grains == (old @issues)[id].grains or (old @issues)[id].within(:anywhere) == 0
    }
  }

// All the silver starts abroad, in bars.
pub fn Coinage.new() -> Coinage { Coinage { bullion: 0, bars_abroad: all_silver } }

pub fn Coinage.import_bars(edit self, grains: Size) {
  require grains <= @bars_abroad
  claim @bullion == old @bullion + grains and @issues == old @issues

  @bars_abroad -= grains
  @bullion += grains
}

// Starts an issue that has no coins yet, and returns its position.
pub fn Coinage.cut_dies(edit self, year: Size, grains: Grains) -> Size {
  proved require every issue in @issues { issue.year != year }
  claim result == (old @issues).size and @issues == old @issues + [Issue { year, grains }]

  @issues.push(Issue { year, grains })
  @issues.size - 1
}

// Gives other silver to an issue that has no coins, and is newer than the last account. The journal
// forgets what the old dies struck, so that the account shows no trace of them.
pub fn Coinage.recut_dies(edit self, id: Size, grains: Grains) {
  require @opening.size <= id < @issues.size and @issues[id].held == [0; 8]
  claim @issues == (old @issues).with_item_at(id, Issue { ..(old @issues)[id], grains })

  @issues[id].grains = grains
  @journal.retain(entry => entry.issue != id)
  prove every other in 0..@issues.size, region: Region {
    net_flow(@journal, other, region)
      == if other == id { 0 } else { net_flow(old @journal, other, region) }
  } by {
    flow_without(old @journal, id, other, region)
  }
}

// Turns the crown's bullion into coins in the treasury.
pub fn Coinage.strike(edit self, id: Size, coins: Size) {
  require id < @issues.size and coins * @issues[id].grains <= @bullion
  claim @issues[id].at(:treasury) == (old @issues)[id].at(:treasury) + coins
  claim @bullion == old @bullion - coins * @issues[id].grains

  @bullion -= coins * @issues[id].grains
  @issues[id].held[slot(:treasury)] += coins
  @journal.push(Entry { issue: id, coins, step: :struck })
}

// Turns coins in the treasury into bullion, by their real content and not their face.
pub fn Coinage.melt(edit self, id: Size, coins: Size) {
  require id < @issues.size and coins <= @issues[id].at(:treasury)
  claim @issues[id].at(:treasury) == (old @issues)[id].at(:treasury) - coins
  claim @bullion == old @bullion + coins * (old @issues)[id].grains

  if coins == 0 { return }  // Empty entries could pile up without limit, and slow `recut_dies`.
  @issues[id].held[slot(:treasury)] -= coins
  @bullion += coins * @issues[id].grains
  @journal.push(Entry { issue: id, coins, step: :melted })
}

pub fn Coinage.move(edit self, id: Size, coins: Size, from: Place, to: Place, purpose: Purpose) {
  require id < @issues.size and from != to and coins <= @issues[id].at(from)
  claim @issues[id].at(from) == (old @issues)[id].at(from) - coins
  claim @issues[id].at(to) == (old @issues)[id].at(to) + coins
  claim only_moved(old @issues, @issues, from, to)
  claim every other in 0..@issues.size { other == id or @issues[other] == (old @issues)[other] }

  if coins == 0 { return }
  @issues[id].held[slot(from)] -= coins
  @issues[id].held[slot(to)] += coins
  @journal.push(Entry { issue: id, coins, step: :moved(from, to, purpose) })
}

pub fn Coinage.proclaim(edit self, id: Size, face: Face) {
  require id < @issues.size
  claim @issues[id] == Issue { ..(old @issues)[id], face }

  @issues[id].face = face
}

pub fn Coinage.clear_journal(edit self) {
  claim @opening == @issues and @issues == old @issues and @journal.is_empty()

  @journal.clear()
  @opening = @issues
}

pub spec fn paid_in_trade(journal: [Entry], id: Int, place: Place) -> Int {
  claim result >= 0

  journal.sum(entry => match entry.step {
    :moved(_, to, :trade) if entry.issue == id and to == place => entry.coins
    else => 0
  })
}

// The coins of an issue that the journal shows being paid into a place in trade.
pub fn Coinage.received(self, id: Size, place: Place) -> Int {
  claim result == paid_in_trade(@journal, id, place)

  @journal
    .filter(entry => entry.issue == id and entry.step is :moved(_, to, :trade) and to == place)
    .sum(entry => entry.coins)
}

// The proclaimed value of the coins in a place, in halfpence.
pub fn Coinage.value_at(self, place: Place) -> Int {
  @issues.sum(issue => issue.at(place) * issue.face)
}

// The silver in the coins in a place, in grains.
pub fn Coinage.silver_at(self, place: Place) -> Int {
  @issues.sum(issue => issue.at(place) * issue.grains)
}

spec fn silver_lying(issues: [Issue], place: Place) -> Int {
  issues.sum(issue => issue.at(place) * issue.grains)
}

// Counting the silver place by place finds all of it.
pub proof fn silver_is_somewhere(money: Coinage) {
  spec issues = money.issues
  claim silver_lying(issues, :treasury)
      + silver_lying(issues, :abroad)
      + silver_lying(issues, :purse(:farmers))
      + silver_lying(issues, :hoard(:farmers))
      + silver_lying(issues, :purse(:merchants))
      + silver_lying(issues, :hoard(:merchants))
      + silver_lying(issues, :purse(:soldiers))
      + silver_lying(issues, :hoard(:soldiers))
    == all_silver - money.bullion - money.bars_abroad

  prove every issue in issues { issue.held.sum() == issue.within(:anywhere) }
}
