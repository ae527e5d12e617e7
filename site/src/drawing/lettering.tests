fn layout(words: Str) -> (Int, Text) {
  lettering = fit("P.S. {words}")
  (lettering.size, lettering.lines.map(line => line.text).join("|"))
}

test layout {
  "Feed the goose." => (14, "P.S. Feed |the goose.")
  "Congratulations" => (10, "P.S. |Congratulations")
  "W".repeat(30)    => (10, "P.S. |WWWWWWWW|WWWWWWWW|WWWWWWWW|WWWWWW")
}

table Key  | text: Str {
  space    | " "
  narrow   | "i"
  wide     | "W"
  accented | "e\u{301}"
  flag     | "🇬🇧"
}

type Typing = List<Key> where it.size <= 30

fn expect_to_fit(keys: [Key]) {
  scrap = "P.S. {keys.map(key => key.text).join("")}"
  Lettering { size, lines } = fit(scrap)
  expect lines.map(line => line.text).join("") == scrap and size >= 8
  expect lines.sum(line => unicode.grapheme_count(line.text)) == 5 + keys.size
  for line in lines {
    expect line.width <= 76.0 and -36.0 <= line.baseline - 0.8 * F64(size) and line.baseline <= 34.0
  }
}

test "the lines hold just the words, split no character, and fit at a size that can be read" (
  keys: Typing,
) {
  expect_to_fit(keys)
}

test "so do thirty of the widest characters, in words of any length" {
  length = each(1..=30)
  expect_to_fit(List.filled_by(30, i => if i % (length + 1) == length { Key.space } else { :flag }))
}
