import ../drawing/lettering { line_length, wrap }

test "any scandal about any suspect fits in a square" {
  for scrap in suspects.flat_map(who => scandals.map(what => "{who} {what}")) {
    expect wrap(scrap).size <= 4 and wrap(scrap).all(line => line.char_count() <= line_length)
  }
}

test "no scrap is repeated, and nobody writes to themselves" (kind: Kind, number: Int) {
  told = story(kind, number)
  expect Set.of(told.gossip).size == kind.scraps and told.from != told.to
}
