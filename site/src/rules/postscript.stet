// A line of the player's own, which goes on a blank face as one more scrap of gossip.
import unicode
import ./letter { Letter }
import ./moves { Move, Side, count_folds }
import ./puzzle { has_true_par, holes_still_matter, needs_its_holes, only_adds_gossip }
import ./sheet { Print, Sheet }
import ./solver { is_route, shortest_route }
import ./square { Square }

pub const most_characters = 30
pub const heading = "P.S."

// A face of the sheet. Its row and column are counted from 1, as that side is shown when flat.
pub data Place { side: Side, row: Int, column: Int }

pub type Postscript { pub readonly place: Place, pub readonly words: Text }
  claim unicode.trim(@words) == @words
  claim 1 <= unicode.grapheme_count(@words) <= 30

// The last three are for a blank face that would spoil the puzzle. The letter could then not be
// shut, or only with postage due, or in fewer folds that way than prepaid.
pub type Refusal = no_words | too_long | no_face | not_blank | never_shut | never_prepaid | shortcut

// A character is what a reader would call one, such as a letter with its accents, or a flag.
pub fn count_characters(typed: Str) -> Int { unicode.grapheme_count(unicode.trim(typed)) }

pub fn Postscript.new(place: Place, typed: Str) -> Postscript {
  claim succeeds == (1 <= unicode.grapheme_count(unicode.trim(typed)) <= 30)
  claim if succeeds {
    result.place == place and result.words == unicode.trim(typed)
  }

  if count_characters(typed) < 1 { fail Refusal.no_words }
  if count_characters(typed) > most_characters { fail Refusal.too_long }
  Postscript { place, words: unicode.trim(typed) }
}

// `words` are always just what the player typed, and a scrap is all that its face says.
pub fn Postscript.scrap(self) -> Text { "{heading} {@words}" }

// The letter that this makes of a plain one. It's solved afresh, so its par may be higher.
pub fn Postscript.added_to(self, plain: Letter) -> Letter {
  claim if succeeds {
    result.sheet == @written_on(plain.sheet) and result.gossip == plain.gossip + [@scrap()]
  }

  // It's still a fair puzzle.
  claim if succeeds { has_true_par(result) }
  claim if succeeds and needs_its_holes(plain.sheet) { needs_its_holes(result.sheet) }

  // A blank face is refused only for a reason that's true.
  claim if @written_on(plain.sheet) returns sheet {
    if fails refusal { is_true_refusal(sheet, refusal) }
  }

  sheet = @written_on(plain.sheet)
  proof holes_still_matter(plain.sheet, sheet)
  solved(sheet, plain.gossip + [@scrap()])
}

fn solved(sheet: Sheet, gossip: [Text]) -> Letter {
  proved require sheet.has_one_address_stamp_and_seal()
  claim if succeeds {
    result.sheet == sheet and result.gossip == gossip and has_true_par(result)
  }

  claim if fails refusal { is_true_refusal(sheet, refusal) }

  quickest = shortest_route(sheet, sheet.flat(), :accepted) else fail Refusal.never_shut
  solution = shortest_route(sheet, sheet.flat(), :prepaid) else fail Refusal.never_prepaid

  prove if count_folds(quickest) < count_folds(solution) { is_shortcut(sheet, quickest) }
  if count_folds(quickest) < count_folds(solution) { fail Refusal.shortcut }
  Letter.checked(sheet, gossip, solution) else panic("it has that P.S. already")
}

// These moves deliver it in fewer folds than any that send it prepaid.
spec fn is_shortcut(sheet: Sheet, moves: [Move]) -> Bool {
  is_route(sheet, sheet.flat(), moves, :accepted) and every other: List<Move> {
    if is_route(sheet, sheet.flat(), other, :prepaid) { count_folds(moves) < count_folds(other) }
  }
}

// What the refusal says of the puzzle is really so.
spec fn is_true_refusal(sheet: Sheet, refusal: Refusal) -> Bool {
  flat = sheet.flat()
  match refusal {
    :never_shut => every moves: List<Move> { not is_route(sheet, flat, moves, :accepted) }
    :never_prepaid => every moves: List<Move> { not is_route(sheet, flat, moves, :prepaid) }
    :shortcut => any moves: List<Move> { is_shortcut(sheet, moves) }
    else => false
  }
}

// The page draws each side as the front of a packet, so this is where a square is seen on it.
spec fn Place.is_shown_at(self, side: Side, square: Square) -> Bool {
  @side == side and @row == square.y + 1 and @column == square.x + 1
}

pub fn Postscript.written_on(self, plain: Sheet) -> Sheet {
  claim succeeds == any square in plain.flat().seen_from(@place.side).squares {
    @place.is_shown_at(@place.side, square) and plain.print_toward(square, :front) == :blank
  }

  // That face has the words, and no other face changes.
  claim if succeeds {
    result.columns == plain.columns and result.rows == plain.rows and every side: Side {
      every square in plain.flat().seen_from(side).squares {
        result.print_toward(square, :front)
          == if @place.is_shown_at(side, square) {
            Print.gossip("P.S. {@words}")
          } else {
            plain.print_toward(square, :front)
          }
      }
    }
  }

  claim if succeeds { only_adds_gossip(plain, result) }
  claim if succeeds and plain.has_one_address_stamp_and_seal() {
    result.has_one_address_stamp_and_seal()
  }

  square = square_at(plain, @place) else fail Refusal.no_face
  if plain.print_toward(square, @place.side) != :blank { fail Refusal.not_blank }
  var sheet = plain
  sheet.write(square, @place.side, :gossip(@scrap()))
  sheet
}

// The front's and then the back's, each in reading order.
pub fn blank_places(sheet: Sheet) -> List<Place> {
  places = Side.all.flat_map(side => List.filled_by(sheet.front.size, i => {
    Place { side, row: i / sheet.columns + 1, column: i % sheet.columns + 1 }
  }))

  places.filter(place => {
    square_at(sheet, place) is some(square) and sheet.print_toward(square, place.side) == :blank
  })
}

// Whether any face at all could take one. What it says makes no difference to that.
pub fn has_room_for_postscript(plain: Letter) -> Bool {
  for place in blank_places(plain.sheet) {
    _ = Postscript(place, "?").added_to(plain) catch _ { continue }
    return true
  }

  false
}

// The square of the flat sheet that has this face.
fn square_at(sheet: Sheet, place: Place) -> Square? {
  if not (1 <= place.row <= sheet.rows and 1 <= place.column <= sheet.columns) { return none }
  column = if place.side == :front { place.column - 1 } else { sheet.columns - place.column }
  sheet.flat().squares[(place.row - 1) * sheet.columns + column]
}
