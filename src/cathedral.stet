// How far the cathedral has risen. Only this module can lay a course or let one fall.

// A part is finished once this many courses stand.
pub table Part | courses: Size {
  choir        | 5
  shrine       | 15
  spire        | 30
}

pub const yearly_courses = 3

// What a course costs at the coronation's prices.
pub const carting_pence = 20
pub const stone_pence = 40

pub type Cathedral { pub readonly courses: Size, pub readonly laid_this_year: Size }
  claim @courses <= 30 and @laid_this_year <= 3

  // A finished part never falls.
  claim every method {
    every finished in [5, 15, 30] {
      if old @courses >= finished { @courses >= finished }
    }
  }

pub fn Cathedral.new() -> Cathedral { Cathedral { courses: 0, laid_this_year: 0 } }

pub fn Cathedral.has(self, part: Part) -> Bool { @courses >= part.courses }

pub fn Cathedral.next_part(self) -> Part? { Part.all.first_where(part => not @has(part)) }

// The courses that would end the work.
pub fn Cathedral.unbuilt(self) -> Size { Part.spire.courses - @courses }

// How many more courses may be laid this year.
pub fn Cathedral.allowance(self) -> Size { min(yearly_courses - @laid_this_year, @unbuilt()) }

// Returns the part that these courses finish, if they finish one.
pub fn Cathedral.lay(edit self, courses: Size) -> Part? {
  require courses <= @allowance()

  rising = @next_part()
  @courses += courses
  @laid_this_year += courses
  if rising is some(part) and @has(part) { part } else { none }
}

// Whether the top course belongs to a part that isn't finished.
fn Cathedral.is_exposed(self) -> Bool {
  @courses > 0 and not Part.all.any(part => part.courses == @courses)
}

// Rain brings down a course of work that was left all year.
pub fn Cathedral.end_year(edit self, is_wet: Bool) {
  spec is_safe = not is_wet or old @laid_this_year > 0 or old @courses is 0 | 5 | 15 | 30
  claim @courses == old @courses - if is_safe { 0 } else { 1 }
  claim @laid_this_year == 0

  if is_wet and @laid_this_year == 0 and @is_exposed() { @courses -= 1 }
  @laid_this_year = 0
}
