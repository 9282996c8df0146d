// How the game writes sums, names and paragraphs.
import unicode/wrapping

pub fn money(halfpence: Int) -> Text {
  "{(halfpence / 2).with_commas()}{if halfpence % 2 == 1 { ".5" } else { "" }}d"
}

pub fn pennies(coins: Int) -> Text { coins.with_noun("penny", "pennies") }

pub fn tenths(count: Int) -> Text { "{count / 10}.{count % 10}" }

pub fn issue_name(year: Size) -> Text {
  if year == 0 { "old" } else { "y{year}" }
}

pub fn wrap(text: Str, columns: Size) -> List<Text> {
  wrapping.at_spaces(text, F64(columns), word => F64(word.char_count()))
}

pub fn paragraph(text: Str) -> Text { wrap(text, 78).join("\n") }

expect money(2401) == "1,200.5d" and money(0) == "0d"
