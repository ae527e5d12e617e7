import codec
import sha256
import ./script { script }
import ../rules/helpers { pick_of }
import ../rules/sheet { Print }

test "a code names the letter that it was made from" (kind: Kind, number: Int) {
  for pick in [Pick.round(1), :round(10), :sack(kind, number)] {
    expect Pick.from_code(pick.code()) == pick
  }
}

expect Pick.from_code(each("", "0", "17", "-1", "long-", "huge-3", "wig")) is none

test "the carrier reads all of a flat letter from the sack, and none once it's solved" {
  set_time_limit(120s)
  pick = Pick.sack(each(Kind.all), each(1, Int.max_value()))
  (letter, story) = (pick.letter(), pick.story())
  flat = letter.sheet.flat()
  heard = script(letter, flat).filter(beat => beat.is_quote).map(beat => beat.line)
  expect heard.sorted() == story.gossip.sorted()
  expect not script(letter, flat.after_all(letter.solution)).any(beat => beat.is_quote)
}

test "a nibbled letter is 4 by 4, with three holes, 11 scraps and par 4" (number: Int) {
  set_time_limit(120s)
  letter = Pick.sack(:nibbled, number).letter()
  sheet = letter.sheet
  expect (sheet.columns, sheet.rows, sheet.front.count(print => print == :hole)) == (4, 4, 3)
  expect letter.gossip.size == 11 and letter.par() == 4
}

// One side of a sheet, row by row. A is the address, P the penny stamp, S the seal, O a hole, and
// a number is a scrap's place in the story. The back is in the Sheet's own order, as if seen
// through the front, so each of its rows is the reverse of a Sketch's and of what the page shows.
fn listing(prints: [Print], columns: Int, story: Story) -> Text {
  marks = prints.map(print => match print {
    :blank => "."
    :address => "A"
    :stamp => "P"
    :seal => "S"
    :hole => "O"
    :gossip(words) => "{1 + (story.gossip.find(words) else panic("that's not in the story"))}"
  })

  marks.chunks(columns).map(row => row.join(" ")).join(" / ")
}

// The front, the back and par.
fn puzzle(code: Str) -> (Text, Text, Int) {
  pick = pick_of(code)
  (letter, story) = (pick.letter(), pick.story())
  sheet = letter.sheet
  (
    listing(sheet.front, sheet.columns, story),
    listing(sheet.back, sheet.columns, story),
    letter.par(),
  )
}

// Links are shared and stars are saved by these codes. If this or the next test fails, an old link
// now opens a different puzzle, so give the new letters new codes and leave these answers alone.
test puzzle {
  "1"                         => ("A 4 1 / . 2 3", ". . P / S . .", 1)
  "2"                         => ("4 A P / 3 . S", "2 6 5 / 1 . .", 2)
  "3"                         => ("8 7 . 6 / 4 . . 5 / P A 2 .", ". . . 1 / S . . 3 / . . . .", 2)
  "4"                         => (". . 4 / 1 . 3 / 8 7 .", "5 A . / . P 6 / . S 2", 3)
  "5"                         => (". 6 A . / . . . 8 / 5 7 1 .", "P S 2 9 / 3 . 4 . / 10 . . .", 3)
  "6"                         => ("10 . 7 P / 3 4 . . / A 2 . 8", "6 5 9 . / . . . 1 / . . . S", 4)
  "7"                         => (". 5 . 7 S / 6 . 12 . P / . 2 . . A", ". 1 11 . . / . . . . 3 / 9 10 4 . 8", 4)
  "8"                         => ("A . 3 . / . . 2 P / 9 4 10 . / 7 S 12 .", "11 . . . / . . 1 5 / . . 6 . / . . 8 .", 4)
  "9"                         => (". . 8 1 / . 9 S 13 / 11 . 6 . / A P 10 2", ". . . . / . . . 4 / . . 5 12 / . 3 . 7", 5)
  "10"                        => ("P . . 15 . / A . 16 . . / . 9 1 . 2 / . 3 . 10 .", "S . 6 . . / . . . 7 11 / 8 . 5 14 4 / 13 . . . 12", 5)
  "11"                        => (". A O / . 1 2", ". S O / . . P", 1)
  "12"                        => ("O . . . / 1 . . . / O A . .", "O . 3 2 / P . 5 4 / O S 7 6", 2)
  "13"                        => ("1 O . . / . O . 2 / . P 3 4", ". O 5 . / . O 6 . / 8 S 7 A", 3)
  "14"                        => ("S O 1 6 / 4 . 9 O / . 5 3 .", "7 O 2 . / . P . O / 8 A . .", 4)
  "15"                        => (". O 2 5 / . P S O / O O . . / . . 3 1", "4 O . 9 / 6 8 . O / O O A 10 / . . 7 .", 4)
  "16"                        => ("12 S 5 A . / . . . . O / . 10 7 O P / 1 . 6 O .", ". 9 . . . / 13 3 . 11 O / 8 2 . O . / . . 4 O 14", 5)
  "short-1"                   => ("1 . . 7 / A P S . / 2 . . .", "5 . . 3 / 4 . . . / 9 . 8 6", 3)
  "short-9223372036854775807" => ("5 A . P / . . . S / 9 . . .", "3 . . 7 / 8 . . 1 / . 4 2 6", 3)
  "middling-9999"             => (". . . . / 9 3 . 12 / . 1 . 10 / . . 7 5", "S . A 6 / . . P . / 13 11 4 . / 8 . 2 .", 4)
  "long-9999"                 => (". . . 12 . / . A P . . / 10 16 14 . 8 / 5 . . . .", ". 1 9 17 . / 13 . . 15 . / 2 3 . . . / 7 4 S 6 11", 5)
  "nibbled-9999"              => ("2 . P O / . 3 S . / 8 . 5 A / . 10 O O", "7 4 11 O / 9 . . . / . . . 6 / 1 . O O", 4)
}

// One short sum of the puzzles and the words of the sack's first fifty letters of a kind.
fn fingerprint(kind: Kind) -> Text {
  lines = List.filled_by(50, i => {
    pick = Pick.sack(kind, i + 1)
    ((front, back, par), story) = (puzzle(pick.code()), pick.story())
    "{front} | {back} | {par} | {story.from} | {story.to} | {story.gossip.join(" ")}"
  })

  codec.hex(sha256.sha256(lines.join("\n"))[..8])
}

test "the sack deals the letters that it always has" {
  set_time_limit(120s)
  expect Kind.all.map(kind => fingerprint(kind))
    == ["9b681ddd3b4a27c0", "7fac38c6ed4ffd1d", "5889711e9ae54d61", "e2269799db5ebf1a"]
}
