// What came of an order that was obeyed, for the court to tell the king.
import ../cathedral { Part }
import ../coinage { Face, Grains }

pub type Deed =
  | minted(coins: Size, grains: Grains)
  | reminted(melted: Size, struck: Size, grains: Grains)
  | melted(coins: Size, grains: Size)
  | paid(halfpence: Size)
  | repaired(leaks: Size, halfpence: Size)
  | built(courses: Size, halfpence: Size, finished: Part?, has_stopped_short: Bool)
  | proclaimed(year: Size, face: Face, grains: Grains)
  | recalled(handed_in: Size, replacements: Size, missing: Size, has_buried: Bool)
