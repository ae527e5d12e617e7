// All that Mr. Pry says while he waits. His lines for an inspection are in post/script.stet.
import ../rules/advice { Advice }
import ../rules/carrier { read_aloud, whereabouts }
import ../rules/moves { Side }
import ../rules/postscript { Refusal }
import ../rules/sheet { Print }
import ../state/desk
import ../state/help
import ./wording { describe_fold, describe_refusal }

// His speech bubble and the room above the tools are both made to fit this. If you reword a remark,
// remarks.tests says whether this is still the longest.
pub const longest = describe_leaving_off(:shortcut)

const grumble = "Oh, give it here. This is how the spoilsports do it."

pub live scraps_showing = Side.all.sum(side => read_aloud(desk.sheet, desk.packet, side).size)

// What the player shouldn't miss: a hint, a warning, or that a P.S. was left off.
pub live notice: Text? = match help.given {
  some(:hint(advice)) => describe_advice(advice)
  some(:demonstration) => none
  none => if desk.left_off is some(refusal) {
    describe_leaving_off(refusal)
  } else {
    warning(is_buried(:address), is_buried(:seal))
  }
}

pub live current: Text = if help.given is some(:demonstration) {
  grumble
} else {
  @notice else small_talk(desk.game.folds(), @scraps_showing)
}

fn describe_advice(advice: Advice) -> Text {
  match advice {
    :play(:fold(fold)) => "{describe_fold(fold)}. You didn’t hear it from me."
    :play(:turn) => "It only wants turning over."
    :hand_over => "It’s shut already, worse luck. Hand it over."
    :undo(nearer, farther) => "It can’t be done from here. {describe_ways_back(nearer, farther)}."
  }
}

fn describe_ways_back(nearer: Int, farther: Int) -> Text {
  undo = "Undo {nearer.with_noun("move", "moves")}"
  if nearer == farther { return undo }
  "{undo} to send it postage due, or {farther} to get the stamp in front"
}

fn describe_leaving_off(refusal: Refusal) -> Text {
  "That link’s P.S. was left off. {describe_refusal(refusal)}"
}

fn is_buried(print: Print) -> Bool { whereabouts(desk.sheet, desk.packet, print) == :buried }

table warning(is_address_buried: Bool, is_seal_buried: Bool) -> Str? {
  true  | true  => "You’ve buried the address and the seal. Even I would press Undo."
  true  | false => "You’ve buried the address. Even I would press Undo."
  false | true  => "You’ve buried the seal. Even I would press Undo."
  false | false => none
}

table small_talk(folds: Int, scraps: Int) -> Str {
  0 | _     => "Drag an edge of the paper, or press an arrow, to fold it. I never peek."
  _ | 0     => "Not a word showing. How very unneighborly."
  _ | 1     => "Just one little scrap left. Surely you can spare me that?"
  _ | 2..=4 => "That will do nicely as it is. No need to fold another thing."
  _ | _     => "Don’t mind me. I’m only admiring the handwriting."
}
