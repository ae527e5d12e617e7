import ../rules/helpers { sample_letter }

test "he reads the front and then the back, each in the story's order, and ends with his verdict" {
  letter = sample_letter()
  beats = script(letter, letter.sheet.flat())
  expect beats.map(beat => (beat.side, beat.line, beat.is_quote)) == [
    (:front, "What have we here?", false),
    (:front, "goose", true),
    (:front, "wig", true),
    (:back, "And on the back?", false),
    (:back, "gin", true),
    (:back, "duel", true),
    (:back, "debt", true),
    (:front, "Well, I never! Have it back. I’ve got it by heart.", false),
  ]
}
