# Fold the Letter Shut

A paper-folding puzzle. Before envelopes, a letter was folded to be its own cover. Fold yours until the address is in front, the seal is behind and all the gossip is buried. Then hand it to Mr. Pry, the carrier, who turns it over and reads out anything that still shows.

    stet run --watch    # serves the page at http://127.0.0.1:8080
    stet prove          # proves the claims
    stet test           # runs the tests, some of them in Chromium

It's written in Stet, and needs Node 22.15 or later. Stet's pages are experimental, and this one has been tried only in Chromium.

## How to play

- You see both sides of one sheet. Drag the paper, or press the arrow at a crease. The front folds forward, and the back folds backward.
- The tray below counts the layers in each stack, and shows the packet edge on.
- The ten numbered letters tell one story and get harder. The sack makes up more, and the page's address is a link to the letter that's open.
- **Hint** gives the next move from where you are, or says how far to undo. **Show me** plays the letter's own solution. The **?** button lists the keys.

## Where the brief was silent

- A fold takes every layer, and it's the smaller part that moves. Moving the larger part would give the same packet on its other side.
- Each side of a square holds one print, so two prints may be back to back.
- The stamp isn't needed for delivery. It earns a star if it's in front. So does using no more folds than par, and so does going without Hint and Show me since the letter was opened.
- A shut packet that's face down is handed back. Turning over, undoing and being read aloud cost nothing.
- The browser keeps the best stars for each numbered letter, and whether the sound is on. Folds in progress aren't kept.

## The rules that it keeps

| Rule | Proved | Only tested |
|-|-|-|
| Every square is in exactly one stack, with a known side up. | Every packet lists each square once, inside its bounds, and no two share a place. The side that's up changes at each bend and nowhere else. A fold turns over its flap and nothing more. | That a fold takes the flap that was asked for, that Turn over mirrors the packet, and that no stack is empty. These are compared with a model that moves piles by hand. |
| Paper never passes through paper. | In every packet, neighboring squares still meet along their seam, and nothing inside a bend is joined through it to anything outside. A flap lands outermost with its layers reversed, and a fold never uncovers a face. | The drawing of a flap in flight. |
| The carrier reads only faces that are really outermost. | Each scrap that he quotes is outermost on the side that he's looking at. He accepts a packet exactly when the address is outermost in front, the seal is outermost behind, and no gossip is outermost. | That he quotes all the scraps that show, and looking up which print is on which face. |
| Each letter dealt comes with a folding sequence that hides all its gossip. | No letter can exist without moves that bury its gossip and leave the address and stamp in front and the seal behind. That holds because it's checked on every deal, and a draft that fails is thrown away. | That the dealer finds a letter, that it prints everything once, and that par is the fewest folds. The solver is compared with a search that skips nothing. |

The proofs say nothing about a call that panics. All that the page draws is only tested, as are dragging, hints, stars and saving. A test checks the lines that are sent to the browser's voice, but nobody has listened to the sound.

## The code

| In site/src | What it has |
|-|-|
| rules/ | The paper, the carrier's judgment, the solver and the dealer. Start with packet.stet and physics.stet |
| post/ | The letters' words, and the carrier's script |
| drawing/ | Plain functions for tiles, motion, drags and cross sections |
| state/ | The vars that views share, and all that changes them |
| views/ | The markup, each with its style sheet |

It uses Stet's look, icons, dialog, menus, tooltips and shortcuts. It leaves extra/undo, because a game is its list of moves and Undo needs the last move to play it backward. It leaves toasts, because Mr. Pry gives all the notices.
