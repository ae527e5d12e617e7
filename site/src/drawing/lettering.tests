import ../post/round { stops }

expect wrap("and a goose ran away with it.") == ["and a goose", "ran away", "with it."]

test "every scrap of the round fits in its square" {
  for scrap in stops.flat_map(stop => stop.story.gossip) {
    expect wrap(scrap).size <= 4 and wrap(scrap).all(line => line.char_count() <= line_length)
  }
}

fn layout(words: Str) -> (Int, Text) {
  lettering = fit_postscript(words)
  (lettering.size, lettering.lines.map(line => line.text()).join("|"))
}

test layout {
  "Feed the goose." => (14, "P.S. Feed |the goose.")
  "Congratulations" => (10, "P.S. |Congratulations")
  "W".repeat(30)    => (10, "P.S. |WWWWWWWW|WWWWWWWW|WWWWWWWW|WWWWWW")
}

table Key  | text: Str {
  space    | " "
  narrow   | "i"
  wide     | "W"
  accented | "e\u{301}"
  flag     | "🇬🇧"
}

type Typing = List<Key> where it.size <= 30

fn expect_to_fit(keys: [Key]) {
  words = keys.map(key => key.text).join("")
  Lettering { size, lines } = fit_postscript(words)
  expect lines[0].heading == "P.S." and lines[1..].all(line => line.heading.is_empty())
  expect lines.map(line => line.text()).join("") == "P.S. {words}" and size >= 8
  expect lines.sum(line => unicode.grapheme_count(line.text())) == 5 + keys.size
  for line in lines {
    expect line.width <= 76.0 and -36.0 <= line.baseline - 0.8 * F64(size) and line.baseline <= 34.0
  }
}

test "the lines hold just the words, split no character, and fit at a size that can be read" (
  keys: Typing,
) {
  expect_to_fit(keys)
}

test "so do thirty of the widest characters, in words of any length" {
  length = each(1..=30)
  expect_to_fit(List.filled_by(30, i => if i % (length + 1) == length { Key.space } else { :flag }))
}
