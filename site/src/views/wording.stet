// Words for the things in the rules.
import ../rules/advice { Advice }
import ../rules/moves { Fold }

// A fold is described as it looks on the side that it's made on.
pub fn describe_fold(fold: Fold) -> Text {
  line = if fold.edge.is_upright() { "column" } else { "row" }
  flap = if fold.depth == 1 { "{line}" } else { "{fold.depth} {line}s" }
  "On the {fold.onto.name}, fold in the {fold.edge.seen_from(fold.onto).name} {flap}"
}

pub fn describe_advice(advice: Advice) -> Text {
  match advice {
    :play(:fold(fold)) => "{describe_fold(fold)}. You didn’t hear it from me."
    :play(:turn) => "It only wants turning over."
    :hand_over => "It’s shut already, worse luck. Hand it over."
    :undo(nearer, farther) => "It can’t be done from here. {describe_ways_back(nearer, farther)}."
  }
}

fn describe_ways_back(nearer: Int, farther: Int) -> Text {
  undo = "Undo {nearer.with_noun("move", "moves")}"
  if nearer == farther { return undo }
  "{undo} to send it postage due, or {farther} to get the stamp in front"
}
