// What a letter says. Each scrap of gossip gets a square, and in order they make up the letter.
pub data Story { title: Text, from: Text, to: Text, house: Text, gossip: List<Text> }
