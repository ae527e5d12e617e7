import ../post/pick { Pick }
import ../post/round { stops }
import ../post/sack { Kind }
import ./carrier { judge }
import ./helpers { letter_of, sample_letter }

const somewhere = Place { side: :back, row: 2, column: 1 }

fn words_of(typed: Str) -> Text { Postscript(somewhere, typed).words }

test words_of {
  "  Feed the  goose. " => "Feed the  goose."
  "\u{a0}?\u{3000}"     => "?"
}

expect words_of(each("", "   ", "\u{a0}\t")) fails :no_words

test "thirty characters are taken and no more, however many bytes they have" {
  character = each("W", "é", "e\u{301}", "🧀", "🇬🇧")
  expect words_of(" {character.repeat(30)} ") == character.repeat(30)
  expect words_of(character.repeat(31)) fails :too_long
}

fn outcome(code: Str, side: Side, row: Int, column: Int) -> Text {
  postscript = Postscript(Place { side, row, column }, "Hello")
  letter = postscript.added_to(letter_of(code)) catch refusal { return refusal.name }
  "par {letter.par()}"
}

test outcome {
  "2", :back, 2, 1               => "par 2"
  "2", :back, 2, 2               => "par 2"
  "12", :front, 2, 2             => "par 2"
  "12", :front, 1, 2             => "par 3"
  "2", :front, 1, 2              => "not_blank"
  "2", :back, 2, 3               => "not_blank"
  "12", :front, 1, 1             => "not_blank"
  "2", :back, 9, 1               => "no_face"
  "2", :back, 2, 0               => "no_face"
  "2", :front, 1, 4              => "no_face"
  "2", :back, 2, Int.min_value() => "no_face"
  "2", :front, 2, 2              => "never_shut"
  "13", :front, 3, 1             => "never_prepaid"
  "short-8", :front, 3, 1        => "shortcut"
}

test "the back's columns are counted as it's shown, and the P.S. comes last in the story" {
  plain = letter_of("2")
  letter = Postscript(somewhere, "Feed the goose.").added_to(plain)
  expect letter.sheet.front == plain.sheet.front and letter.sheet.back[..5] == plain.sheet.back[..5]
  expect letter.sheet.back[5] == :gossip("P.S. Feed the goose.")
  expect letter.gossip == plain.gossip + ["P.S. Feed the goose."]
}

expect blank_places(sample_letter().sheet).map(it => (it.side, it.row, it.column))
  == [(:front, 2, 2), (:back, 1, 3), (:back, 2, 1), (:back, 2, 3)]

test "every numbered letter but 1 and 11 has room for a P.S." {
  set_time_limit(120s)
  number = each(1..=stops.size)
  expect has_room_for_postscript(letter_of("{number}")) == (number is not 1 | 11)
}

test "any face that the plain letter's solution buries takes a P.S., at the same par" {
  set_time_limit(120s)
  plain = letter_of(each("2", "3", "8", "12", "13", "15", "short-8", "nibbled-10"))
  packet = plain.sheet.flat().after_all(plain.solution)
  for place in blank_places(plain.sheet) {
    var sheet = copy plain.sheet
    sheet.write(square_at(sheet, place) else panic("it has that face"), place.side, :gossip("?"))
    if judge(sheet, packet) == :prepaid {
      expect Postscript(place, "?").added_to(plain).par() == plain.par()
    }
  }
}

test "no story has a P.S. of its own, which the player's could repeat" (kind: Kind, number: Int) {
  for story in stops.map(stop => stop.story) + [Pick.sack(kind, number).story()] {
    expect not story.gossip.any(scrap => scrap.starts_with(heading))
  }
}
