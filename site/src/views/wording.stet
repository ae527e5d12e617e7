// Words for the things in the rules.
import ../rules/advice { Advice }
import ../rules/moves { Fold }
import ../rules/postscript { Refusal, most_characters }

// A fold is described as it looks on the side that it's made on.
pub fn describe_fold(fold: Fold) -> Text {
  line = if fold.edge.is_upright() { "column" } else { "row" }
  flap = if fold.depth == 1 { "{line}" } else { "{fold.depth} {line}s" }
  "On the {fold.onto.name}, fold in the {fold.edge.seen_from(fold.onto).name} {flap}"
}

pub fn describe_advice(advice: Advice) -> Text {
  match advice {
    :play(:fold(fold)) => "{describe_fold(fold)}. You didn’t hear it from me."
    :play(:turn) => "It only wants turning over."
    :hand_over => "It’s shut already, worse luck. Hand it over."
    :undo(nearer, farther) => "It can’t be done from here. {describe_ways_back(nearer, farther)}."
  }
}

fn describe_ways_back(nearer: Int, farther: Int) -> Text {
  undo = "Undo {nearer.with_noun("move", "moves")}"
  if nearer == farther { return undo }
  "{undo} to send it postage due, or {farther} to get the stamp in front"
}

pub fn describe_leaving_off(refusal: Refusal) -> Text {
  "That link’s P.S. was left off. {describe_refusal(refusal)}"
}

pub table describe_refusal(refusal: Refusal) -> Text {
  :no_words      => "It has no words, and needs 1 to {most_characters} characters."
  :too_long      => "It has more than {most_characters} characters."
  :no_face       => "It names no face of this letter."
  :not_blank     => "That face isn’t blank paper."
  :never_shut    => "With gossip on that face, the letter could never be shut."
  :never_prepaid => "With gossip on that face, the letter could only go postage due."
  :shortcut      => "With gossip on that face, postage due would be a shortcut under par."
}
