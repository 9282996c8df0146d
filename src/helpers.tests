// Helpers for the tests that need a cathedral.
import ./cathedral { Cathedral }
import ./realm { Realm }

// A cathedral whose courses were all laid in earlier years.
pub fn cathedral_of(courses: Size) -> Cathedral {
  var work = Cathedral.new()
  for _ in 0..courses {
    _ = work.lay(1)
    work.end_year(is_wet: true)
  }

  work
}

pub fn realm_with_courses(courses: Size) -> Realm {
  Realm { ..Realm.new(1), cathedral: cathedral_of(courses) }
}
