import ../rules/helpers { backward, forward, sample_letter }
import ../rules/sheet { Print, Sheet }

test "he reads the front and then the back, each in the story's order, and ends with his verdict" {
  letter = sample_letter()
  beats = script(letter, letter.sheet.flat())
  expect beats.map(beat => (beat.side, beat.line, beat.is_quote)) == [
    (:front, "What have we here?", false),
    (:front, "goose", true),
    (:front, "wig", true),
    (:back, "And on the back?", false),
    (:back, "gin", true),
    (:back, "duel", true),
    (:back, "debt", true),
    (:front, "Well, I never! Have it back. I’ve got it by heart.", false),
  ]
}

// Its left column of holes can be folded over two of its scraps.
fn holey_letter() -> Letter {
  top: List<Print> = [:hole, :gossip("gin"), :gossip("debt"), :blank]
  middle: List<Print> = [:hole, :gossip("wig"), :gossip("goose"), :blank]
  bottom: List<Print> = [:blank, :blank, :address, :stamp]
  var back = (top + middle + bottom).map(print => if print == :hole { print } else { Print.blank })
  back[11] = :seal
  sheet = Sheet { columns: 4, rows: 3, front: top + middle + bottom, back }
  letter = Letter.checked(sheet, ["wig", "goose", "gin", "debt"], [forward(:top)])
  letter else panic("that's the solution")
}

test "on either side he reads what's uncovered, and then what shows through holes, each in order" {
  (letter, side) = (holey_letter(), each(Side.all))
  beats = script(letter, letter.sheet.flat().after(forward(:left)).seen_from(side))
  expect beats[..beats.size - 1]
      .filter(beat => beat.side == side)[1..]
      .map(beat => (beat.line, beat.is_quote))
    == [
      ("goose", true),
      ("debt", true),
      ("And through this little hole…", false),
      ("wig", true),
      ("gin", true),
    ]
  expect beats.size == 8
}

test "he says nothing of holes that show no gossip" {
  letter = holey_letter()
  beats = script(letter, letter.sheet.flat().after(backward(:left)))
  expect not beats.any(beat => beat.line.contains("hole"))
}
