// Words for the things in the rules, which both Mr. Pry and the controls use.
import ../rules/moves { Fold }
import ../rules/postscript { Refusal, most_characters }

// A fold is described as it looks on the side that it's made on.
pub fn describe_fold(fold: Fold) -> Text {
  line = if fold.edge.is_upright() { "column" } else { "row" }
  flap = if fold.depth == 1 { "{line}" } else { "{fold.depth} {line}s" }
  "On the {fold.onto.name}, fold in the {fold.edge.seen_from(fold.onto).name} {flap}"
}

pub table describe_refusal(refusal: Refusal) -> Text {
  :no_words      => "It has no words, and needs 1 to {most_characters} characters."
  :too_long      => "It has more than {most_characters} characters."
  :no_face       => "It names no face of this letter."
  :not_blank     => "That face isn’t blank paper."
  :never_shut    => "With gossip on that face, the letter could never be shut."
  :never_prepaid => "With gossip on that face, the letter could only go postage due."
  :shortcut      => "With gossip on that face, postage due would be a shortcut under par."
}
