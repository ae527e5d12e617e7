import ./helpers { backward, sample_gossip, sample_sheet }

const solution: List<Move> = [backward(:right), backward(:bottom)]

test "moves that don't shut a sheet can't make a letter of it" {
  expect Letter.checked(sample_sheet, sample_gossip, [backward(:right)]) is none
  expect Letter.checked(sample_sheet, sample_gossip, solution) is not none
}

test "a solution can't have a fold that can't be made, at which Show me would stick" {
  expect Letter.checked(sample_sheet, sample_gossip, solution + [backward(:bottom)]) is none
}

test "a letter has nothing twice and no stray gossip, even where that would be buried" {
  var sheet = sample_sheet
  expect sheet.back[0] == :blank
  sheet.back[0] =
    each(Print.address, Print.stamp, Print.seal, Print.gossip("wig"), Print.gossip("marrow"))
  expect judge(sheet, sheet.flat().after_all(solution)) == :prepaid
  expect Letter.checked(sheet, sample_gossip, solution) is none
}

test "a letter has a square for every scrap of its story" {
  expect Letter.checked(sample_sheet, sample_gossip + [each("marrow", "wig")], solution) is none
}
