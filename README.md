# Fold the Letter Shut

A paper-folding puzzle. Before envelopes, a letter was folded to be its own cover. Fold yours until the address is in front, the seal is behind and all the gossip is buried. Then hand it to Mr. Pry, the carrier, who turns it over and reads out anything that still shows.

    stet run --watch    # serves the page at http://127.0.0.1:8080
    stet prove          # proves the claims
    stet test           # runs the tests, some of them in Chromium
    stet test --scripts # also runs test/, which drives the built page from Python

It's written in Stet, and needs Node 22.15 or later. Stet's pages are experimental, and this one has been tried only in Chromium.

## How to play

- You see both sides of one sheet. Drag the paper, or press the arrow at a crease. The front folds forward, and the back folds backward.
- The tray below counts the layers in each stack, and shows the packet edge on, with its front at the top and a key to the colors.
- Letters 1 to 10 tell one story and get harder. Letters 11 to 16 tell another, and the mice have eaten holes in them. The sack makes up more, and the page's address is a link to the letter that's open.
- **Hint** gives the next move from where you are, or says how far to undo. **Show me** plays the letter's own solution. The **?** button lists the keys.

## Holes

- **A hole is a square with its middle eaten away,** and no print on either side. Its rim folds, stacks and counts as a layer like any square.
- **From each side, a stack shows the near face of its first square that isn't a hole,** however many holes lie over that. This is what "outermost" means. A stack of nothing but holes shows no face, only the desk. A face is *uncovered* if not even a hole lies over it, and *buried* if a whole square does.
- **Gossip seen through a hole is showing.** On each side, Mr. Pry reads the uncovered scraps first. If any show through holes, he then says "And through this little hole…" once, and reads those. Each group is in the story's order.
- **The address and the seal count through a hole, and the stamp doesn't,** since he can't postmark it. On either side, the checklist calls it "under a hole". A shut letter whose stamp shows like that in front goes postage due.
- **The holes always matter.** No letter with holes can be delivered unless its address or its seal shows through one. Its par is the fewest folds that deliver it at all, and can be met prepaid.
- **The sack's nibbled letters,** nibbled-1 to nibbled-9999, are 4 by 4, with three holes, 11 scraps and par 4. Each opens within a second, and they share the sack's 20 places for tries.

## A P.S.

- **While there's no move to undo, any letter offers Add a P.S.** Type your words, choose a blank face on either side, and send the page's address to a friend. Cancelling changes nothing.
- **Spaces at both ends are dropped, and 1 to 30 characters must be left.** The face reads "P.S. " and just those words, as plain text, and they fit inside the square.
- **The first letter of the words settles their direction,** for all of their lines and wherever they're shown. Words with no letter run left to right. That's the limit for words that mix directions: they can't choose another, and a stretch that runs the other way is placed within its line as the browser sees fit. "P.S." always comes first and reads "P.S." It's on the right of right-to-left words on the paper, and on their left among English text.
- **It's gossip like any scrap,** and comes last in the story's order, for Mr. Pry and in the delivered letter.
- **A letter has one at most.** Remove the P.S. opens the plain letter, as the rack does.
- **The link carries it,** as in `?letter=2&at=back-2-1&ps=Feed%20the%20goose.` That's the side, the row and the column, counted from 1 as that side is shown when flat.
- **A P.S. that can't be added changes nothing,** and the page says why. A link with one opens the plain letter, and says that it was left off.
- **It makes another letter,** as do other words or another face. That has a try of its own, in one of the sack's 20 places. Its stars are shown but not saved, and Next letter leads where the plain letter's does.
- **Not every blank face can take one.** The ticket doesn't say so, but every letter has to have a prepaid solution and a true par. So a face is refused if the letter could then not be shut, or only postage due, or in fewer folds postage due than prepaid. No face of letter 1 or 11 can take one, and the page says so when one is tried.
- **Par is worked out afresh,** and may be higher than the plain letter's. Hint and Show me bury the P.S. too.

## What the owner has settled

- **Mr. Pry finishes each line** before he starts the next. A line shows for at least half a second, plus 60 ms a character, and that's his pace with Sound off, no voice, or one that fails. If the voice never finishes, he moves on at three times that. Hurry him up and closing the inspection stop the line at once.
- **The browser keeps one try** for each numbered letter, and for the 20 most recently played that are from the sack or have a P.S. A try is its moves, turns included, and whether help was taken. A letter opens as it was left, and Undo goes back through every move. Show me and an inspection don't resume, and a link carries only the letter and its P.S.
- **Back and Forward show a letter's kept try, with its help,** just as a reload would. So it's flat if a delivery has ended the try. They aren't playing, and change nothing that's kept.
- **A damaged try opens as a flat sheet,** and so does one with a move that can't be made. Where the browser keeps nothing, the game still plays.
- **Help stays with the try,** through reloads, other letters, Undo and Unfold.
- **A delivery ends the try,** prepaid or postage due, so the letter next opens flat and with no help counted. A packet that's handed back ends nothing. Back to the desk still shows the delivered game, and a move or help there makes it the kept try again. Until then, choosing that letter in the rack opens it afresh.
- **At a dead end, Hint names both ways back** if they differ: the fewest Undos to a packet that can be shut at all, and the fewest to one that can be shut with the stamp in front.
- **Once the address or the seal is buried, his small talk says which,** and points to Undo. That isn't help. On a narrow screen it's repeated among the tools, as hints are.
- **No tool moves because a hint, a warning or a notice comes or goes,** at any width. So room is always kept for one above the tools, and his speech bubble is always the size of his longest remark.
- **On a phone, upright or on its side, the tools stay in view,** with Hand it over and any hint, warning or notice. Every square and arrow can be scrolled clear of them.
- **Two fingers on the paper zoom, and never fold it.** A second finger cancels a drag, and no drag folds until all fingers have lifted. One finger folds in any direction, and doesn't scroll.
- **The address may be upside down.**

## Where the brief was silent

- A fold takes every layer, and it's the smaller part that moves. Moving the larger part would give the same packet on its other side.
- Each side of a square holds one print, so two prints may be back to back.
- The stamp isn't needed for delivery. It earns a star if it's uncovered in front. So does using no more folds than par, and so does going without Hint and Show me for the whole try.
- A shut packet that's face down is handed back. Turning over, undoing and being read aloud cost nothing.
- The browser keeps the best stars for each numbered letter, and whether the sound is on.
- Playing a letter is making a move, taking one back, or taking help. Opening it or having it handed back isn't. A delivered sack letter has no try, so it doesn't use up one of the 20 places.
- A damaged try is dropped whole, with its help. If the browser refuses a save, nothing is said, and the letter next opens as it was last saved, even by Back or Forward.
- Choosing the letter that's already on the desk doesn't open it again, unless a delivery has ended its try. If another tab has played that letter since, it opens as that tab left it.
- A face seen through a hole is never mirrored, and lies as its own square does, whichever way up the hole is. So it may be upside down, like any other.
- A window counts as a phone if it's up to 620 px wide, or up to 980 px wide and 500 px high. It has Hand it over among the tools and not under the checklist. Where sixteen letters won't fit in a row, the rack has two rows of eight.
- A second finger counts wherever it is on the page, on the paper or off it. It doesn't stop Show me.
- The last numbered letter, now 16, leads to a middling letter from the sack.
- A P.S.'s characters are counted as a reader would, so a flag or an accented letter is one. Spaces between its words are kept. It's drawn smaller if need be, and a very long word is broken.
- Add a P.S. is disabled once there's a move, and Remove the P.S. takes its place at all times. They're among the tools, or below the paper in a window up to 620 px wide. Show me waits while a P.S. is being written, and being refused a face isn't help.
- The rack marks no letter as open while one with a P.S. is. Removing a P.S. keeps its try.
- Mr. Pry says that a P.S. was left off until the plain letter is played, and the page's address becomes the plain letter's. It's also left off a link that names no letter.
- Two tabs on the same letter each have their own game, and the one played last is kept.

## The rules that it keeps

The proofs cover the game's rules, and not the page around them. For every rule below, it's only tested that the page asks the right question and then draws, words and saves the answer correctly. It's also only tested that nothing crashes, apart from a fold or a turn, which is proved not to.

A packet is *shut* when the address shows in front, the seal shows behind, and no gossip shows. It's *prepaid* if the stamp is also uncovered in front.

| Rule | Proved | Only tested |
|-|-|-|
| Every square is in exactly one stack, with a known side up. | However the sheet is folded, each square is in one stack, at a height of its own, and no stack is empty. A print changes sides only when its square is turned over. | The tray that shows the stacks. |
| Paper never passes through paper. | The sheet never tears, and never passes through one of its own bends. A flap lands on the outside with its layers reversed, and a covered face stays covered. | A flap in flight. |
| A move does what was asked. | Any flap of up to half the packet can be folded, and no other. It hinges on the chosen crease, takes every layer, and turns over nothing else. Turn over swaps front with back, and left with right. Undo takes back just the last move. | Which move a drag, an arrow or a key asks for, and that two fingers ask for none. |
| A hole shows exactly the first whole square beneath it. | From each side, a stack shows its first whole square and no other. The drawing, the checklist and Mr. Pry are all given those same faces. | How a hole looks, and what a screen reader is told. |
| The carrier reads only faces that are really outermost, and anything that still shows. | He quotes every scrap that shows, and no other, and knows which show through holes. He accepts a packet exactly when it's shut, and charges postage exactly when it isn't prepaid. Any fault that he finds is a real one. | That he quotes each scrap once and in order, with "And through this little hole…" in its place. |
| Each letter dealt comes with a folding sequence that hides all its gossip. | Every letter has one address, one stamp, one seal, each scrap of its story once, and moves that send it prepaid. That's checked on every deal, by a proved check, and a sheet that fails is thrown away. Dealing always ends. | That the dealer finds a letter before it gives up. |
| Par is true, and the holes always matter. | No letter can be shut in fewer folds than par, even postage due. One with holes can be shut only with its address or its seal showing through one. The solver checks both each time that a letter is opened. | Each letter's par and its numbers of holes and scraps, and that 11 to 13 are the owner's sheets. |
| The solver misses nothing. | From any packet, it finds a way to shut the letter whenever there is one, and no way has fewer folds. The same goes for sending it prepaid. | Which of several equally short ways it picks. |
| A hint is good advice. | A hinted fold begins a way to shut the letter, and a hinted turn shuts it. He says "Hand it over" only of a shut packet, and "It can't be done from here" exactly when no moves would shut it. Each count of Undos is the fewest that does what he says. | That following hints gets the stamp in front while that can be done, and meets par from a flat sheet. |
| Stars are earned. | Only a shut letter gets stars: one if it's prepaid, one for no more folds than par, and one for no help. Once a try counts as helped, no move or Undo changes that. | That Hint and Show me count as help, and that the best stars are kept. |
| A letter comes back as its try was left. | A try reads back with the same moves and help that it was written with. Even a damaged one never gives a move that can't be made. | When a try is saved and ended, that it's kept under its own letter, the sack's 20 places, two tabs, and Back and Forward. |
| A P.S. is just the words that were typed, on the face that was chosen. | Words pass exactly when 1 to 30 characters are left without the spaces at their ends. If the P.S. is added, the chosen face was blank and now has "P.S. " and those words. No other face changes, and it comes last in the story. Breaking it into lines adds and loses nothing. | The form, and that the words are drawn as plain text, run the way of their first letter and fit their square. |
| A P.S. never spoils the puzzle. | The new letter can be sent prepaid and has a true par, as the solver checks each time, and its holes still matter. A blank face is refused only if the letter could then not be shut, or only postage due, or in fewer folds postage due than prepaid. | That the page gives the right reason for a refusal, and is right when it says that no face will do. |
| A link carries its P.S., and a plain letter is as it was. | A link's letter, face and words read back as they were written. It opens with that P.S. if that can be added, and otherwise opens the plain letter and reports the P.S. as left off. Letters that differ in their words or face never share a name for their tries. | That the words survive the page's address, that `at` is side, row and column, that a P.S.'s stars aren't saved, and Next letter. That a plain letter is as it was. |
| A link always opens the same puzzle. | A link names the letter that it was made for. A draw from the sack never names the letter that's already open. | That the letter hasn't changed between versions. Tests pin the sheet and par of all sixteen numbered letters, and of the sack's first fifty of each kind. |
| The tools stay put, and a phone keeps them in view. | Nothing. | Where they are, in windows of each layout. No test uses a real phone. |
| Mr. Pry finishes each line. | Nothing. | How long each line shows, with stand-in voices and with none. No test hears a real voice, and nobody has listened to the sound. |

The dealer gives up after 2,000 tries, and the letter would then fail to open. The sack's long letters take about 110 tries, and the worst of the 9,999 takes 406. All 9,999 nibbled letters were dealt and timed by hand, and the slowest six then opened in about half a second in Chromium. No test times them.

## The code

| In site/src | What it has |
|-|-|
| rules/ | The paper, the carrier's judgment, the solver, the dealer, what makes a sheet a puzzle, a P.S., and a try's saved form. Start with packet.stet and physics.stet |
| post/ | The letters' words and the sheets that are laid out by hand, their links, and the carrier's script |
| drawing/ | Plain functions for tiles, a P.S.'s fit and direction, motion, drags and cross sections |
| state/ | The vars that views share, and all that changes them |
| views/ | The markup, each with its style sheet |

The scripts in test/ are for what a page test can't see: a page that Back brings back as it was left, where each character of a P.S. lands, and zooming. They need Python 3 and Chromium.

It uses Stet's look, icons, dialog, menus, tooltips and shortcuts. It leaves extra/undo, because a game is its list of moves and Undo needs the last move to play it backward. It leaves toasts, because Mr. Pry gives the notices, and a refused P.S. is explained in its own form.
