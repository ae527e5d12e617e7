// A line of the player's own, which goes on a blank face as one more scrap of gossip.
import unicode
import ./letter { Letter }
import ./moves { Side, count_folds }
import ./sheet { Print, Sheet }
import ./solver { shortest_route }
import ./square { Square }

pub const most_characters = 30
pub const heading = "P.S. "

// A face of the sheet. Its row and column are counted from 1, as that side is shown when flat.
pub data Place { side: Side, row: Int, column: Int }

pub type Postscript { pub readonly place: Place, pub readonly words: Text }

// The last three are for a blank face that would spoil the puzzle. The letter could then not be
// shut, or only with postage due, or in fewer folds that way than prepaid.
pub type Refusal = no_words | too_long | no_face | not_blank | never_shut | never_prepaid | shortcut

// A character is what a reader would call one, such as a letter with its accents, or a flag.
pub fn count_characters(typed: Str) -> Int { unicode.grapheme_count(unicode.trim(typed)) }

pub fn Postscript.new(place: Place, typed: Str) -> Postscript {
  if count_characters(typed) < 1 { fail Refusal.no_words }
  if count_characters(typed) > most_characters { fail Refusal.too_long }
  Postscript { place, words: unicode.trim(typed) }
}

pub fn Postscript.scrap(self) -> Text { "{heading}{@words}" }

// The letter that this makes of a plain one. It's solved afresh, so its par may be higher.
pub fn Postscript.added_to(self, plain: Letter) -> Letter {
  square = square_at(plain.sheet, @place) else fail Refusal.no_face
  if plain.sheet.print_toward(square, @place.side) != :blank { fail Refusal.not_blank }
  var sheet = copy plain.sheet
  sheet.write(square, @place.side, :gossip(@scrap()))

  quickest = shortest_route(sheet, sheet.flat(), :accepted) else fail Refusal.never_shut
  solution = shortest_route(sheet, sheet.flat(), :prepaid) else fail Refusal.never_prepaid
  if count_folds(quickest) < count_folds(solution) { fail Refusal.shortcut }
  Letter.checked(sheet, plain.gossip + [@scrap()], solution) else panic("it has that P.S. already")
}

// The front's and then the back's, each in reading order.
pub fn blank_places(sheet: Sheet) -> List<Place> {
  places = Side.all.flat_map(side => List.filled_by(sheet.front.size, i => {
    Place { side, row: i / sheet.columns + 1, column: i % sheet.columns + 1 }
  }))

  places.filter(place => {
    square_at(sheet, place) is some(square) and sheet.print_toward(square, place.side) == :blank
  })
}

// Whether any face at all could take one. What it says makes no difference to that.
pub fn has_room_for_postscript(plain: Letter) -> Bool {
  for place in blank_places(plain.sheet) {
    _ = Postscript { place, words: "?" }.added_to(plain) catch _ { continue }
    return true
  }

  false
}

// The square of the flat sheet that has this face.
fn square_at(sheet: Sheet, place: Place) -> Square? {
  if not (1 <= place.row <= sheet.rows and 1 <= place.column <= sheet.columns) { return none }
  column = if place.side == :front { place.column - 1 } else { sheet.columns - place.column }
  sheet.flat().squares[(place.row - 1) * sheet.columns + column]
}
