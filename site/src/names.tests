table Word | spellings: List<Text> {
  ana      | ["Ana", "ANA", "A\u{200b}na", "\u{202a}ana\u{202c}"]
  anna     | ["Anna", "an\u{ad}na", "anna\u{2060}", "\u{feff}Anna"]
  rene     | ["Rene", "RENE", "rene", "Rene\u{200e}"]
  accent   | ["René", "RENÉ", "Rene\u{301}", "Rene\u{200d}\u{301}"]
}

const gaps: List<Text> = [" ", "  ", "\u{a0}", "\t", " \u{200b} ", "\u{3000}", "\u{202f}"]

// A name's words, each with a number that picks how it's spelled and what follows it.
type Typing = List<(Word, u8)> where it.size <= 3

fn typed(name: Typing) -> Text {
  name.map(((word, way)) => word.spellings[way % 4] + gaps[Int(way) % gaps.size]).join("")
}

test "two names are the same just if they read as the same words" (a: Typing, b: Typing, way: u8) {
  expect are_same(typed(a), typed(b)) == (a.map(it => it.0) == b.map(it => it.0))
  retyped = gaps[Int(way) % gaps.size] + typed(a.map(((word, _)) => (word, way)))
  expect are_same(typed(a), retyped)
  expect as_known(retyped, [typed(a)]) == typed(a)
  expect without_repeats([typed(a), retyped]).size <= 1
}
