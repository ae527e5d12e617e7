// A scrap among other text. The words of a P.S. run their own way, whatever is around them.
import ../drawing/direction { direction_of }
import ../rules/postscript { heading }

pub view Gossip(scrap: Str) {
  if scrap.strip_prefix(heading) is some(words) {
    {heading}<bdi class="runs-{direction_of(words).name}">{words}</bdi>
  } else {
    {scrap}
  }
}
