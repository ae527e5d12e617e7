// A name for each letter, which is short enough to go in a link.
import ../rules/dealer { deal }
import ../rules/letter { Letter }
import ../rules/puzzle { has_true_par, needs_its_holes, puzzle_from }
import ./round { Paper, stops }
import ./sack { Kind }
import ./story { Story }

// The sack draws from this many letters of each kind, though a link can name any number.
pub const sack_size = 9999

// The rounds' letters are numbered from 1.
pub type Pick = round(number: Int) | sack(kind: Kind, number: Int)

pub fn Pick.code(self) -> Text {
  match self {
    :round(number) => "{number}"
    :sack(kind, number) => "{kind.name}-{number}"
  }
}

pub fn Pick.from_code(code: Str) -> Pick? {
  claim if result is some(:round(number)) { 1 <= number <= stops.size }

  if code.cut('-') is (name, some(digits)) {
    return :sack(try Kind.from_name(name), try digits.to_int())
  }

  number = try code.to_int()
  if 1 <= number <= stops.size { :round(number) } else { none }
}

// A letter from the sack to follow this one, chosen by a random number.
pub fn Pick.next_from_sack(self, kind: Kind, draw: Int) -> Pick {
  require 0 <= draw < sack_size
  claim result != self
  claim result is :sack(drawn, number) and drawn == kind and 1 <= number <= sack_size

  is_repeat = self == :sack(kind, draw + 1)
  :sack(kind, (draw + Int(is_repeat)) % sack_size + 1)
}

pub fn Pick.story(self) -> Story {
  match self {
    :round(number) => stops[number - 1].story
    :sack(kind, number) => sack.story(kind, number)
  }
}

pub fn Pick.letter(self) -> Letter {
  claim result.gossip == @story().gossip
  claim has_true_par(result)
  claim if result.sheet.has_holes() { needs_its_holes(result.sheet) }

  paper = match self {
    :round(number) => stops[number - 1].paper
    :sack(kind, number) => Paper.dealt(kind.format, seed: number)
  }

  gossip = @story().gossip
  match paper {
    :dealt(format, seed) => deal(format, gossip, seed) catch failure {
      panic("can't deal {@code()}: {failure.name}")
    }
    :sketched(sketch) => puzzle_from(sketch.sheet(gossip), gossip, sketch.par)
      else panic("the sketch of {@code()} isn't a puzzle")
  }
}

// A link names the letter that it was made for.
pub proof fn code_reads_back(pick: Pick) {
  require if pick is :round(number) { 1 <= number <= stops.size }
  claim Pick.from_code(pick.code()) == pick
}
