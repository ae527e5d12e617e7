import test_tabs { css, open_tab }

with test_tabs

test "the first letter is drawn with its address, stamp, seal and gossip" {
  tab = open_tab("/")
  expect tab.texts(css(".address .name")) == ["Mrs. Quill"]
  expect tab.count(css(".tile.stamp")) == 1 and tab.count(css(".tile.seal")) == 1
  expect tab.texts(css(".scrap")).sorted() == [
    "Do not tell a soul.",
    "It blew off at evensong,",
    "The vicar wears a wig!",
    "and a goose ran away with it.",
  ]
}
