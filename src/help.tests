import server/scenarios
import ./crown
import ./estates { Estate }
import ./helpers { unwrapped }
import ./main { answers }
import ./realm { Realm }

// The number that follows a phrase, and the text after it.
fn number_after(text: Str, phrase: Str) -> (Int, Text) {
  rest = text.cut_text(phrase).1 else panic("the player isn't told: {phrase}")
  end = rest.skip(0, ascii_set("0123456789"))
  (rest[..end].to_int() else panic("not a number"), rest[end..])
}

test "a player who goes by the introduction or by help foresees every uprising, and no other" {
  told = unwrapped(each(introduction(1), help_text))
  (fade, rest) = number_after(told, "When you type next, anger first fades by ")
  (limit, _) = number_after(rest, "grievances are then added, and an estate that's then at ")

  // The year may bring arrears, dearer prices, both or neither.
  var ordered = Realm.new(1)
  _ = crown.obey(edit ordered, :mint(each(24, 12), none))
  _ = crown.obey(edit ordered, :pay(each(900, 1800)))

  for estate in Estate.all {
    for anger in 0..=150 {
      var realm = copy ordered
      realm.provoke(estate, :proclamation, anger)
      ending = year.pass(edit realm)
      foreseen = anger * (100 - fade) / 100 + realm.folk(estate).grievances.values().sum()
      expect realm.folk(estate).anger == foreseen
      expect ending == if foreseen >= limit { :uprising(estate) } else { none }
    }
  }
}

test "the introduction mentions the cathedral, and help gives its rules and the score's parts" {
  expect introduction(1).contains("cathedral")
  expect unwrapped(help_text).contains(
    each(
      "build [COURSES]",
      "You may lay 3 courses a year.",
      "20d to the farmers for carting and 40d to the merchants for stone",
      "The choir is finished at 5 courses, the shrine at 15 and the spire at 30",
      "If you lay none all year, one falls, but not in a drought or from a finished part.",
      "2% of the purse of each estate whose anger is under 30 when you type next",
      "pilgrims, with 100d",
      "out of 100: 40 for the coin, 15 for the roof, 15 for the peace and 30 for the cathedral",
      "No coin is judged to hold more than 24 grains for each 1d that it passes for",
      "one at 0.5d counts as 12 at most",
    )
  )
}

test "help gives the order to remint, and says when it's too late" {
  expect help_text.contains(each("remint GRAINS [COINS]", "until you've paid out any"))
}

test "? prints just what help does" with scenarios {
  expect answers("?\n") == help_text and answers("help\n") == help_text
}
