// Words for the things in the rules.
import ../rules/moves { Fold }

// A fold is described as it looks on the side that it's made on.
pub fn describe_fold(fold: Fold) -> Text {
  line = if fold.edge.is_upright() { "column" } else { "row" }
  flap = if fold.depth == 1 { "{line}" } else { "{fold.depth} {line}s" }
  "On the {fold.onto.name}, fold in the {fold.edge.seen_from(fold.onto).name} {flap}"
}
