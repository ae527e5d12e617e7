import ./helpers { forward, sample_gossip, sample_sheet, stamp_behind }
import ./sheet { Print }

test "a sheet is a puzzle only at its true par" {
  par = each(0..5)
  expect (puzzle_from(sample_sheet, sample_gossip, par) is not none) == (par == 2)
}

test "a sheet that's quicker to send postage due has no true par" {
  expect puzzle_from(stamp_behind, [], each(0, 1)) is none
}

test "a sheet with holes is a puzzle only if the address or the seal has to show through one" {
  // Only the right column can bury the scrap, and its hole lands on the top middle square.
  (top, is_needed) = each(([Print.blank, :address], true), ([Print.address, :blank], false))
  sheet = Sheet {
    columns: 3,
    rows: 2,
    front: top + [Print.hole, :stamp, :gossip("gin"), :blank],
    back: [:blank, :seal, :hole, :blank, :blank, :blank],
  }

  expect Letter.checked(sheet, ["gin"], [forward(:right)]) is not none
  expect (puzzle_from(sheet, ["gin"], 1) is not none) == is_needed
}
