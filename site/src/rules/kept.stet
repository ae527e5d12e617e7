// A try at a letter, as the text that's kept between visits.
import json { Json }
import ./game { Game }
import ./letter { Letter }
import ./moves { Move }

// Of two tries that compete for a place, the one with the higher `recency` was played later.
data Try { moves: List<Move>, is_unaided: Bool, recency: u32 = 0 }
Try is Json { is_saved = true }

pub fn write_try(game: Game, recency: u32) -> Text {
  json.encode(Try { moves: game.moves, is_unaided: game.is_unaided, recency })
}

// None if the text is damaged, or has a move that can't be made on this letter.
pub fn read_try(letter: Letter, text: Str) -> Game? {
  claim if result is some(game) { game.letter == letter }

  kept = try json.try_decode<Try>(text)
  Game.resumed(letter, kept.moves, kept.is_unaided)
}

pub fn read_recency(text: Str) -> u32? { json.try_decode<Try>(text)?.recency }

// A game comes back exactly as it was left, help included.
pub proof fn try_reads_back(game: Game, recency: u32) {
  claim read_try(game.letter, write_try(game, recency)) == game
  claim read_recency(write_try(game, recency)) == recency
}
