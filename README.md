# Fold the Letter Shut

A paper-folding puzzle. Before envelopes, a letter was folded to be its own cover. Fold yours until the address is in front, the seal is behind and all the gossip is buried. Then hand it to Mr. Pry, the carrier, who turns it over and reads out anything that still shows.

    stet run --watch    # serves the page at http://127.0.0.1:8080
    stet prove          # proves the claims
    stet test           # runs the tests, some of them in Chromium

It's written in Stet, and needs Node 22.15 or later. Stet's pages are experimental, and this one has been tried only in Chromium.

## Open questions for the owner

The brief doesn't settle these. Each says what the page does today, and what it could do instead.

1. **Should folds in progress be kept?** A reload, Back or a click on another letter loses them, with no warning. The browser could keep each letter's moves.
2. **Should help be remembered?** A player can watch Show me, reload, copy it, and get the star for "Without help". Remembering would stop that, but the star could then never be won back.
3. **How far should Hint go back?** It goes back to where the stamp could still be in front. So it may say "It can't be done from here. Undo 3 moves" when one Undo would leave a letter that's accepted with postage due. It could name the nearer point, or both.
4. **Must the address be upright?** The carrier takes it upside down, and Show me leaves it so in about one in twenty of the sack's letters. The solver could prefer an upright ending.

## How to play

- You see both sides of one sheet. Drag the paper, or press the arrow at a crease. The front folds forward, and the back folds backward.
- The tray below counts the layers in each stack, and shows the packet edge on.
- The ten numbered letters tell one story and get harder. The sack makes up more, and the page's address is a link to the letter that's open.
- **Hint** gives the next move from where you are, or says how far to undo. **Show me** plays the letter's own solution. The **?** button lists the keys.

## Where the brief was silent

- A fold takes every layer, and it's the smaller part that moves. Moving the larger part would give the same packet on its other side.
- Each side of a square holds one print, so two prints may be back to back.
- The stamp isn't needed for delivery. It earns a star if it's in front. So does using no more folds than par, and so does going without Hint and Show me since the letter was opened.
- A shut packet that's face down is handed back. Turning over, undoing and being read aloud cost nothing.
- The browser keeps the best stars for each numbered letter, and whether the sound is on.

## The rules that it keeps

| Rule | Proved | Only tested |
|-|-|-|
| Every square is in exactly one stack, with a known side up. | Every packet lists each square once, inside its bounds. No two share a place, and no stack is empty. The side that's up changes at each bend and nowhere else. Each print starts where the sheet has it, and changes sides only when its square is turned over. | The tray that shows the stacks. |
| Paper never passes through paper. | In every packet, neighboring squares still meet along their seam, and nothing inside a bend is joined through it to anything outside. A flap lands outermost with its layers reversed, and a fold never uncovers a face. | The drawing of a flap in flight. |
| The carrier reads only faces that are really outermost, and anything that still shows. | He quotes a scrap from a side exactly when it's outermost there. He accepts a packet exactly when the address is outermost in front, the seal is outermost behind, and no gossip is outermost. The fault that he finds is a real one, and he finds a packet the wrong way up only if nothing else is wrong. | That he quotes each scrap just once and in the story's order, the words of his verdict, and that the page draws the faces that he sees. |
| Each letter dealt comes with a folding sequence that hides all its gossip. | Every letter has one address, one stamp, one seal, one of each scrap of its story, and no other gossip. Its moves can all be made, bury all the gossip, and leave the address and stamp in front and the seal behind. That holds because it's checked on every deal, and a draft that fails is thrown away. The check is proved to pass just such letters, and every deal is proved to end. | That the dealer finds a letter, that its limit on gossip is just what a format can bury, and that par is the fewest folds. The last two are compared with plain searches. |
| A move does what was asked. | Any flap of up to half the packet can be folded, and no other. It hinges on the crease that was asked for, takes every layer, and turns over nothing else. Turn over mirrors the packet, and swaps what shows in front with what shows behind. Neither can panic. Undo takes back just the last move. | Which move a drag, an arrow or a key asks for. |
| A hint is good advice. | A hinted fold begins a way to shut the letter, a hinted turn shuts it, and "Hand it over" is said only of a shut one. Undoing as far as it says leads back to the start, or to a packet that can be shut. | That "It can't be done from here" is true, that it goes back no further than the stamp needs, and that following hints gets to the end. |
| Stars are earned. | A game has marks exactly when its letter is shut. It has the stamp's exactly when that's in front, and par's exactly when no more folds were made than the solution has. It starts with the third mark, which accepting help takes away, and no move or undo gives back. Each mark is one star. | That Hint and Show me count as help, and saving the stars. |
| A link always opens the same puzzle. | A letter's code reads back as that letter. A draw from the sack differs from the letter that it follows. | That the letter hasn't changed. post/pick.tests pins the sheet and par of all ten in the round, and of the sack's first fifty of each length. |

The dealer refuses a repeated scrap, or more gossip than the format can bury, and gives up after 2,000 tries. The page would panic if that happened to one of its own letters. The sack's long letters take about 110 tries, and the worst of the 9,999 takes 406.

The proofs stop at rules/ and post/, and say nothing about a call that panics. All that the page draws is only tested, as is what it passes to the rules. A test checks the lines that are sent to the browser's voice, but nobody has listened to the sound.

## The code

| In site/src | What it has |
|-|-|
| rules/ | The paper, the carrier's judgment, the solver and the dealer. Start with packet.stet and physics.stet |
| post/ | The letters' words, and the carrier's script |
| drawing/ | Plain functions for tiles, motion, drags and cross sections |
| state/ | The vars that views share, and all that changes them |
| views/ | The markup, each with its style sheet |

It uses Stet's look, icons, dialog, menus, tooltips and shortcuts. It leaves extra/undo, because a game is its list of moves and Undo needs the last move to play it backward. It leaves toasts, because Mr. Pry gives all the notices.
