// The sack has no end of letters, whose gossip is made up from a number.
import random
import ../rules/dealer { Format }
import ./story { Story }

pub table Kind | format: Format                                     | scraps: Size {
  short        | Format { columns: 4, rows: 3, folds: 3 }           | 9
  middling     | Format { columns: 4, rows: 4, folds: 4 }           | 13
  long         | Format { columns: 5, rows: 4, folds: 5 }           | 17
  nibbled      | Format { columns: 4, rows: 4, folds: 4, holes: 3 } | 11
}

const households: List<(Text, Text)> = [
  ("Mrs. Tibbs", "Pump Lane"),
  ("Mrs. Quill", "Rose Cottage"),
  ("Miss Lark", "The Schoolhouse"),
  ("Mr. Crumb", "The Bakery"),
  ("Dr. Leech", "The Surgery"),
  ("Lady Prune", "Prune Hall"),
  ("Major Huff", "The Barracks"),
  ("Mr. Tally", "The Bank"),
]

const suspects: List<Text> = [
  "The vicar", "The mayor", "The miller", "The butler", "The judge", "The squire",
  "The cook", "The beadle", "The sexton", "The bishop", "The goose", "Aunt Maud",
  "Uncle Ned", "Cousin Dot", "Old Tom", "Granny", "Our lodger", "Widow Pym",
]

const scandals: List<Text> = [
  "cheats at whist.",
  "waters the gin.",
  "is afraid of ducks.",
  "sleeps in a corset.",
  "cannot read a clock.",
  "has pawned the bells.",
  "is wanted in France.",
  "writes odes to cheese.",
  "was sick in the tuba.",
  "dances with the mop.",
  "owes me nine hens.",
  "ate the prize marrow.",
  "has a rude tattoo.",
  "kissed the scarecrow.",
  "last bathed in 1809.",
  "is two boys in a coat.",
  "keeps a pig upstairs.",
  "bit the dentist.",
  "smuggles custard.",
  "lost a duel to a swan.",
  "borrows my teeth.",
  "was once a pirate.",
]

pub fn story(kind: Kind, number: Int) -> Story {
  var rng = random.stream(number, Int(kind))
  [(from, _), (to, house)] = rng.sample(households, 2) else panic("there are too few households")
  (who, what) = (rng.sample(suspects, kind.scraps), rng.sample(scandals, kind.scraps))
  gossip = List.filled_by(kind.scraps, i => "{who[i]} {what[i]}")
  Story { title: "A {kind.name} letter, No. {number}", from, to, house, gossip }
}
