import ./script { script }

test "a code names the letter that it was made from" (length: Length, number: Int) {
  for pick in [Pick.round(1), :round(10), :sack(length, number)] {
    expect Pick.from_code(pick.code()) == pick
  }
}

expect Pick.from_code(each("", "0", "11", "-1", "long-", "huge-3", "wig")) is none

test "the carrier reads all of a flat letter from the sack, and none once it's solved" {
  set_time_limit(120s)
  pick = Pick.sack(each(Length.short, Length.middling, Length.long), each(1, Int.max_value()))
  (letter, story) = (pick.letter(), pick.story())
  flat = letter.sheet.flat()
  heard = script(letter.sheet, flat, story).filter(beat => beat.is_quote).map(beat => beat.line)
  expect heard.sorted() == story.gossip.sorted()
  expect not script(letter.sheet, flat.after_all(letter.solution), story).any(beat => beat.is_quote)
}
