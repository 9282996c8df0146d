// Helpers that several files of tests share.
import ./cathedral { Cathedral }
import ./crown { Order }
import ./realm { Realm }

// A cathedral whose courses were all laid in earlier years.
pub fn cathedral_of(courses: Size) -> Cathedral {
  var work = Cathedral.new()
  for _ in 0..courses {
    _ = work.lay(1)
    work.end_year(is_wet: true)
  }

  work
}

pub fn realm_with_courses(courses: Size) -> Realm {
  Realm { ..Realm.new(1), cathedral: cathedral_of(courses) }
}

// Gives an order that may be refused, and returns whether it was obeyed.
pub fn try_order(edit realm: Realm, order: Order) -> Bool {
  _ = crown.obey(edit realm, order) catch _ { return false }
  true
}

// Whether there's something to read, and a terminal of 80 columns shows it as it's laid out.
pub fn is_readable(text: Str) -> Bool {
  not text.is_empty() and text.lines().all(line => line.size <= 80)
}

// The text on one line, with one space between its words, wherever it was wrapped.
pub fn unwrapped(text: Str) -> Text { text.words().list().join(" ") }
