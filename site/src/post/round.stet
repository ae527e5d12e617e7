// The carrier's rounds. Each tells one story, and gets harder as it goes.
import ../rules/dealer { Format }
import ./sketch { Sketch }
import ./story { Story }

// Each seed was picked so that beginner's luck falls from one letter of a round to the next.
pub type Paper = dealt(format: Format, seed: Int) | sketched(Sketch)
pub data Stop { paper: Paper, story: Story }

// The letters are numbered straight through.
pub const stops: List<Stop> = first_round + second_round

const first_round: List<Stop> = [
  Stop {
    paper: :dealt(Format { columns: 3, rows: 2, folds: 1 }, seed: 7),
    story: Story {
      title: "The Wig",
      from: "Mrs. Tibbs",
      to: "Mrs. Quill",
      house: "Rose Cottage",
      gossip: [
        "The vicar wears a wig!",
        "It blew off at evensong,",
        "and a goose ran away with it.",
        "Do not tell a soul.",
      ],
    },
  },
  Stop {
    paper: :dealt(Format { columns: 3, rows: 2, folds: 2 }, seed: 1),
    story: Story {
      title: "The Tea Cozy",
      from: "Mrs. Quill",
      to: "Miss Lark",
      house: "The Schoolhouse",
      gossip: [
        "The goose has made a nest of it.",
        "There are four eggs in the wig.",
        "The vicar preaches in a tea cozy",
        "and says it is the London style.",
        "It is MY tea cozy.",
        "Burn this letter.",
      ],
    },
  },
  Stop {
    paper: :dealt(Format { columns: 4, rows: 3, folds: 2 }, seed: 6),
    story: Story {
      title: "The Bun",
      from: "Miss Lark",
      to: "Mr. Crumb",
      house: "The Bakery",
      gossip: [
        "My dearest dumpling,",
        "I found your poem in my bun.",
        "I had eaten the second verse.",
        "Father must never know.",
        "Come to my window",
        "at ten past midnight.",
        "Bring a ladder",
        "and six more buns.",
      ],
    },
  },
  Stop {
    paper: :dealt(Format { columns: 3, rows: 3, folds: 3 }, seed: 5),
    story: Story {
      title: "The Marrow",
      from: "Dr. Leech",
      to: "Lady Prune",
      house: "Prune Hall",
      gossip: [
        "The Major’s prize marrow",
        "is two marrows,",
        "glued end to end",
        "and painted green.",
        "I sold him the glue myself.",
        "The judge was paid in sherry.",
        "I know, for I was the judge.",
        "It was not good sherry.",
      ],
    },
  },
  Stop {
    paper: :dealt(Format { columns: 4, rows: 3, folds: 3 }, seed: 10),
    story: Story {
      title: "The Duel",
      from: "Major Huff",
      to: "Dr. Leech",
      house: "The Surgery",
      gossip: [
        "Sir, you are a turnip",
        "and a tattletale.",
        "I demand a duel at dawn.",
        "Not too early, please.",
        "I have pawned my pistols,",
        "so it will have to be spoons.",
        "I was never really a major.",
        "I only found the hat.",
        "Also, my rash is back.",
        "Kindly bring the ointment.",
      ],
    },
  },
  Stop {
    paper: :dealt(Format { columns: 4, rows: 3, folds: 4 }, seed: 8),
    story: Story {
      title: "The Snail",
      from: "Lady Prune",
      to: "Mr. Tally",
      house: "The Bank",
      gossip: [
        "There is no money left.",
        "I lost it all on snail races.",
        "My pearls are peppermints.",
        "The butler is my husband.",
        "The ghost is a paying lodger.",
        "We have burned the east stairs",
        "and most of the piano.",
        "Lend me fifty pounds by Friday.",
        "I have had a tip",
        "about a very fast snail.",
      ],
    },
  },
  Stop {
    paper: :dealt(Format { columns: 5, rows: 3, folds: 4 }, seed: 6),
    story: Story {
      title: "The Ladder",
      from: "Mr. Crumb",
      to: "Miss Lark",
      house: "The Schoolhouse",
      gossip: [
        "My own sugared almond,",
        "I went to the wrong window.",
        "It was very dark.",
        "I have eloped with your aunt.",
        "She did not speak until Scotland.",
        "She has eaten all the buns.",
        "She has never had such fun.",
        "I am hiding in a haystack.",
        "Please send the coach fare",
        "and my other trousers.",
        "Shall we try again on Tuesday?",
        "Put a candle in YOUR window.",
      ],
    },
  },
  Stop {
    paper: :dealt(Format { columns: 4, rows: 4, folds: 4 }, seed: 12),
    story: Story {
      title: "The Goslings",
      from: "The Vicar",
      to: "The Bishop",
      house: "The Palace",
      gossip: [
        "My lord, I must confess.",
        "The goslings have hatched.",
        "They think I am their mother.",
        "They follow me up the pulpit.",
        "I have christened all four.",
        "The fat one is named after you.",
        "The roof fund has gone on corn.",
        "They swim in the font.",
        "The goose now leads the choir.",
        "No one has noticed.",
        "I have never been happier.",
        "Please do not visit.",
      ],
    },
  },
  Stop {
    paper: :dealt(Format { columns: 4, rows: 4, folds: 5 }, seed: 1),
    story: Story {
      title: "The Wedding",
      from: "Mr. Tally",
      to: "Mrs. Tibbs",
      house: "Pump Lane",
      gossip: [
        "The snail won at ninety to one!",
        "Lady Prune has bought the bank.",
        "I am now her footman.",
        "The duel lasted three days.",
        "Both spoons were bent.",
        "The doctor fainted twice.",
        "The aunt is back from Scotland",
        "and has carried off the Major.",
        "He did not struggle.",
        "The baker has wed Miss Lark.",
        "The cake was mostly marrow.",
        "One could taste the glue.",
        "I cried all through it.",
      ],
    },
  },
  Stop {
    paper: :dealt(Format { columns: 5, rows: 4, folds: 5 }, seed: 2),
    story: Story {
      title: "The Truth",
      from: "Mrs. Tibbs",
      to: "The Bishop",
      house: "The Palace",
      gossip: [
        "Now for the worst secret of all.",
        "Mr. Pry reads our letters.",
        "The whole village knows.",
        "He moves his lips.",
        "He looked so glum last winter",
        "that we agreed to cheer him.",
        "So we made it all up.",
        "There was no duel.",
        "There is no snail.",
        "Nobody has been to Scotland.",
        "We meet on Mondays to plot it.",
        "Next week I am to be a smuggler.",
        "He has never looked so well.",
        "I am rather fond of him.",
        "He must never find out.",
        "The wig is true, though.",
      ],
    },
  },
]

// The mice have been at these.
const second_round: List<Stop> = [
  Stop {
    paper: :sketched(Sketch { front: ".AO .gg", back: "OS. P..", par: 1 }),
    story: Story {
      title: "The Moths",
      from: "Mrs. Tibbs",
      to: "Mrs. Quill",
      house: "Rose Cottage",
      gossip: ["There are mice in the mailbag!", "Mr. Pry swears it is moths."],
    },
  },
  Stop {
    paper: :sketched(Sketch { front: "O... g... OA..", back: "gg.O gg.P ggSO", par: 2 }),
    story: Story {
      title: "The Stilton",
      from: "Mrs. Quill",
      to: "Mr. Crumb",
      house: "The Bakery",
      gossip: [
        "The mice are all my fault.",
        "I posted a Stilton",
        "to my sister in Bath.",
        "It never left the bag.",
        "Six mice moved into it.",
        "They have sent for their aunts.",
        "If asked, say moths.",
      ],
    },
  },
  Stop {
    paper: :sketched(Sketch { front: "gO.. .O.g .Pgg", back: ".gO. .gO. AgSg", par: 3 }),
    story: Story {
      title: "The Cat",
      from: "Mr. Crumb",
      to: "Major Huff",
      house: "The Barracks",
      gossip: [
        "The parish has hired a cat.",
        "He is called Wellington.",
        "He costs a herring a day.",
        "He met one mouse",
        "and fainted in my flour.",
        "They now sleep in his fur.",
        "I bake them tiny buns.",
        "Send the army.",
      ],
    },
  },
  Stop {
    paper: :dealt(Format { columns: 4, rows: 3, folds: 4, holes: 2 }, seed: 8),
    story: Story {
      title: "The Siege",
      from: "Major Huff",
      to: "Lady Prune",
      house: "Prune Hall",
      gossip: [
        "I laid siege to the mailbag.",
        "I had forty traps",
        "and a plan of attack.",
        "I caught the vicar twice.",
        "I ate the bait myself.",
        "At dawn the enemy squeaked.",
        "I spent all day on a chair.",
        "They have taken my hat.",
        "I have asked for terms.",
      ],
    },
  },
  Stop {
    paper: :dealt(Format { columns: 4, rows: 4, folds: 4, holes: 4 }, seed: 4),
    story: Story {
      title: "The Pupils",
      from: "Miss Lark",
      to: "Dr. Leech",
      house: "The Surgery",
      gossip: [
        "The mice have come to school.",
        "They sit in the Major’s hat.",
        "They ate the spelling book",
        "and now they can spell.",
        "One is top of the class.",
        "She corrects my Latin.",
        "I have promised her a prize.",
        "Today they borrowed a pen.",
        "Whatever can it be for?",
        "Send me something for nerves.",
      ],
    },
  },
  Stop {
    paper: :dealt(Format { columns: 5, rows: 4, folds: 5, holes: 3 }, seed: 13),
    story: Story {
      title: "The Reply",
      from: "The Mice",
      to: "Mrs. Tibbs",
      house: "Pump Lane",
      gossip: [
        "Dear Madam, we are the mice.",
        "We do not care for paper.",
        "It tastes of ink and thumbs.",
        "We do it for Mr. Pry.",
        "You all fold so well now",
        "that he has nothing to read.",
        "He sighs into our bag all day.",
        "So we cut him little windows.",
        "He has never asked us to.",
        "He only drops a bit of cheese",
        "just where he would like one.",
        "There never were any moths.",
        "The Major may have his hat.",
        "Please post more Stilton.",
      ],
    },
  },
]
