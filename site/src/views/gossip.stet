// A scrap among other text. The words of a P.S. run their own way, whatever is around them.
import ../drawing/direction { direction_of }
import ../rules/postscript { heading }
import ../state/desk

pub view Gossip(scrap: Str) {
  if desk.mail.as_postscript(scrap) is some(postscript) {
    "{heading} "<bdi class={direction_of(postscript.words).class}>{postscript.words}</bdi>
  } else {
    {scrap}
  }
}
