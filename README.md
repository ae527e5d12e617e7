# Fold the Letter Shut

A paper-folding puzzle. Before envelopes, a letter was folded to be its own cover. Fold yours until the address is in front, the seal is behind and all the gossip is buried. Then hand it to Mr. Pry, the carrier, who turns it over and reads out anything that still shows.

    stet run --watch    # serves the page at http://127.0.0.1:8080
    stet prove          # proves the claims
    stet test           # runs the tests, some of them in Chromium

It's written in Stet, and needs Node 22.15 or later. Stet's pages are experimental, and this one has been tried only in Chromium.

## How to play

- You see both sides of one sheet. Drag the paper, or press the arrow at a crease. The front folds forward, and the back folds backward.
- The tray below counts the layers in each stack, and shows the packet edge on, with its front at the top and a key to the colors.
- Letters 1 to 10 tell one story and get harder. Letters 11 to 16 tell another, and the mice have eaten holes in them. The sack makes up more, and the page's address is a link to the letter that's open.
- **Hint** gives the next move from where you are, or says how far to undo. **Show me** plays the letter's own solution. The **?** button lists the keys.

## Holes

- **A hole is a square with its middle eaten away,** and no print on either side. Its rim folds, stacks and counts as a layer like any square.
- **From each side, a stack shows the near face of its first square that isn't a hole,** however many holes lie over that. This is what "outermost" means. A stack of nothing but holes shows no face, only the desk. A face is *uncovered* if not even a hole lies over it, and *buried* if a whole square does.
- **Gossip seen through a hole is showing.** On each side, Mr. Pry reads the uncovered scraps first. If any show through holes, he then says "And through this little hole…" once, and reads those. Each group is in the story's order.
- **The address and the seal count through a hole, and the stamp doesn't,** since he can't postmark it. On either side, the checklist calls it "under a hole". A shut letter whose stamp shows like that in front goes postage due.
- **The holes always matter.** No letter with holes can be delivered unless its address or its seal shows through one. Its par is the fewest folds that deliver it at all, and can be met prepaid.
- **The sack's nibbled letters,** nibbled-1 to nibbled-9999, are 4 by 4, with three holes, 11 scraps and par 4. Each opens within a second, and they share the sack's 20 places for tries.

## A P.S.

- **While there's no move to undo, any letter offers Add a P.S.** Type your words, choose a blank face on either side, and send the page's address to a friend. Cancelling changes nothing.
- **Spaces at both ends are dropped, and 1 to 30 characters must be left.** The face reads "P.S. " and just those words, as plain text, and they fit inside the square.
- **It's gossip like any scrap,** and comes last in the story's order, for Mr. Pry and in the delivered letter.
- **A letter has one at most.** Remove the P.S. opens the plain letter, as the rack does.
- **The link carries it,** as in `?letter=2&at=back-2-1&ps=Feed%20the%20goose.` That's the side, the row and the column, counted from 1 as that side is shown when flat.
- **A P.S. that can't be added changes nothing,** and the page says why. A link with one opens the plain letter, and says that it was left off.
- **It makes another letter,** as do other words or another face. That has a try of its own, in one of the sack's 20 places. Its stars are shown but not saved, and Next letter leads where the plain letter's does.
- **Not every blank face can take one.** The ticket doesn't say so, but every letter has to have a prepaid solution and a true par. So a face is refused if the letter could then not be shut, or only postage due, or in fewer folds postage due than prepaid. No face of letter 1 or 11 can take one, and the page says so when one is tried.
- **Par is worked out afresh,** and may be higher than the plain letter's. Hint and Show me bury the P.S. too.

## What the owner has settled

- **Mr. Pry finishes each line** before he starts the next. A line shows for at least half a second, plus 60 ms a character, and that's his pace with Sound off, no voice, or one that fails. If the voice never finishes, he moves on at three times that. Hurry him up and closing the inspection stop the line at once.
- **The browser keeps one try** for each numbered letter, and for the 20 most recently played that are from the sack or have a P.S. A try is its moves, turns included, and whether help was taken. A letter opens as it was left, and Undo goes back through every move. Show me and an inspection don't resume, and a link carries only the letter and its P.S.
- **A damaged try opens as a flat sheet,** and so does one with a move that can't be made. Where the browser keeps nothing, the game still plays.
- **Help stays with the try,** through reloads, other letters, Undo and Unfold.
- **A delivery ends the try,** prepaid or postage due, so the letter next opens flat and with no help counted. A packet that's handed back ends nothing. Back to the desk still shows the delivered game, and a move or help there makes it the kept try again. Until then, choosing that letter in the rack opens it afresh.
- **At a dead end, Hint names both ways back** if they differ: the fewest Undos to a packet that can be shut at all, and the fewest to one that can be shut with the stamp in front.
- **Once the address or the seal is buried, his small talk says which,** and points to Undo. That isn't help. On a narrow screen it's repeated among the tools, as hints are.
- **On a phone, Hand it over stays in view** with Undo.
- **The address may be upside down.**

## Where the brief was silent

- A fold takes every layer, and it's the smaller part that moves. Moving the larger part would give the same packet on its other side.
- Each side of a square holds one print, so two prints may be back to back.
- The stamp isn't needed for delivery. It earns a star if it's uncovered in front. So does using no more folds than par, and so does going without Hint and Show me for the whole try.
- A shut packet that's face down is handed back. Turning over, undoing and being read aloud cost nothing.
- The browser keeps the best stars for each numbered letter, and whether the sound is on.
- Playing a letter is making a move, taking one back, or taking help. Opening it or having it handed back isn't. A delivered sack letter has no try, so it doesn't use up one of the 20 places.
- A damaged try is dropped whole, with its help. If the browser refuses a save, nothing is said, and the letter next opens as it was last saved.
- Choosing the letter that's already on the desk doesn't open it again, unless a delivery has ended its try. If another tab has played that letter since, it opens as that tab left it.
- A face seen through a hole is never mirrored, and lies as its own square does, whichever way up the hole is. So it may be upside down, like any other.
- A window up to 620 px wide counts as a phone, and has Hand it over among the tools and not under the checklist. Where sixteen letters won't fit in a row, the rack has two rows of eight.
- The last numbered letter, now 16, leads to a middling letter from the sack.
- A P.S.'s characters are counted as a reader would, so a flag or an accented letter is one. Spaces between its words are kept. It's drawn smaller if need be, and a very long word is broken.
- Add a P.S. is disabled once there's a move, and Remove the P.S. takes its place at all times. They're among the tools, or below the paper on a phone. Show me waits while a P.S. is being written, and being refused a face isn't help.
- The rack marks no letter as open while one with a P.S. is. Removing a P.S. keeps its try.
- Mr. Pry says that a P.S. was left off until the plain letter is played, and the page's address becomes the plain letter's. It's also left off a link that names no letter.
- Two tabs on the same letter each have their own game, and the one played last is kept.

## The rules that it keeps

| Rule | Proved | Only tested |
|-|-|-|
| Every square is in exactly one stack, with a known side up. | Every packet lists each square once, inside its bounds. No two share a place, and no stack is empty. The side that's up changes at each bend and nowhere else. Each print starts where the sheet has it, and changes sides only when its square is turned over. | The tray that shows the stacks. |
| Paper never passes through paper. | In every packet, neighboring squares still meet along their seam, and nothing inside a bend is joined through it to anything outside. A flap lands on the outside with its layers reversed, and a square that lies over a face stays over it. | The drawing of a flap in flight. |
| A hole shows exactly the first whole square beneath it. | The faces that can be seen from a side are just the outermost, as that's defined above, and no stack has two. The whole squares that are picked to be drawn are the same ones. When the checklist is told that a print is uncovered, under a hole or buried, it is. On a sheet without holes, all that shows is uncovered. | Turning those squares into tiles, the nibbled edge, the words for a screen reader, the checklist's words, the small talk, and the tray. |
| The carrier reads only faces that are really outermost, and anything that still shows. | He quotes a scrap from a side exactly when it's outermost there, and sorts it into the first group exactly when it's uncovered. He accepts a packet exactly when the address is outermost in front, the seal is outermost behind, and no gossip is outermost. It's then prepaid exactly when the stamp is uncovered in front, and he can't postmark it exactly when it shows there only through a hole. The fault that he finds is a real one, and he finds a packet the wrong way up only if nothing else is wrong. | That he quotes each scrap just once and in the story's order, with "And through this little hole…" between the groups, and the words of his verdict. |
| Each letter dealt comes with a folding sequence that hides all its gossip. | Every letter has one address, one stamp, one seal, one of each scrap of its story, and no other gossip. Its moves can all be made, bury all the gossip, and leave the address and the uncovered stamp in front, and the seal behind. That holds because it's checked on every deal, and a draft that fails is thrown away. The check is proved to pass just such letters, and every deal is proved to end. | That the dealer finds a letter, and that its limit on gossip is just what a format without holes can bury, which is compared with a plain search. |
| Par is true, and the holes always matter. | No moves deliver any letter, even postage due, in fewer folds than its own prepaid solution has. If it has holes, no moves deliver it with both the address and the seal uncovered. Both hold because the solver checks them each time that a letter is opened, and a sheet that fails is refused. | How many holes and scraps each letter has, what its par is, and that 11 to 13 are the owner's sheets. |
| A P.S. is just the words that were typed, on the face that was chosen. | Words are taken exactly when 1 to 30 characters are left after trimming, and are kept as they are. They're written exactly when the place names a blank face, as that side is drawn flat. That face then has "P.S. " and the words, no other changes, and the scrap is last in the story. The lines that it's broken into add up to just that text. | The form and the faces that it offers, that it's drawn as plain text, and that it fits its square. |
| A P.S. never spoils the puzzle. | The letter that it makes has a prepaid solution and a true par, because the solver checks those each time, and its holes still matter. So what's proved above and below of any letter holds for it too. If a blank face is refused, the reason is true: no moves would shut the letter, or none would send it prepaid, or some would deliver it in fewer folds than any that do. | That adding one doesn't panic, whether any face of a letter has room, and the words of a refusal. |
| A link carries its P.S., and a plain letter is as it was. | The three parts of a link read back as the letter, the face and the words that they were made from. A link opens that letter with its P.S. if that can be added, and otherwise the plain letter, with a reason exactly when it had `at` or `ps`. Letters that differ in their words or face have different names for their tries, and a plain letter's name is its code, as before. | Putting those parts into the page's address and taking them out, the notice, the sack's places, that its stars aren't saved, and Next letter. |
| A move does what was asked. | Any flap of up to half the packet can be folded, and no other. It hinges on the crease that was asked for, takes every layer, and turns over nothing else. Turn over mirrors the packet, and swaps what shows in front with what shows behind. Neither can panic. Undo takes back just the last move. | Which move a drag, an arrow or a key asks for. |
| The solver misses nothing. | On any packet of any letter, with holes or without, it finds a route exactly when some moves would shut it, with turns anywhere among them, and no such moves have fewer folds. The same goes for sending it prepaid. | That it doesn't panic, and which of several equally short routes it picks. |
| A hint is good advice. | A hinted fold begins a way to shut the letter, a hinted turn shuts it, and "Hand it over" is said only of a shut one. "It can't be done from here" is said exactly when no moves would shut it. One count of Undos is the fewest to a packet that can be shut, and the other is the fewest to one that can be sent prepaid. All of that holds with holes too. | The words that the counts are put in, that hints go for the stamp while it can be had, and that following them gets to the end. |
| A letter comes back as its try was left. | The text that's written for a game reads back as just that game, help included. Any text at all gives either no game, or one whose moves can all be made on that letter. | When a try is saved and ended, that it's kept under its own letter, which 20 of the sack's are kept, and two tabs. |
| Mr. Pry finishes each line. | Nothing. | How long each line shows, with stand-in voices of any speed, and in a Chromium that has no voice. |
| Stars are earned. | A game has marks exactly when its letter is shut. It has the stamp's exactly when that's uncovered in front, and par's exactly when no more folds were made than the solution has. A new game starts with the third mark, which accepting help takes away, and no move or undo gives back. Each mark is one star. | That Hint and Show me count as help, and saving the stars. |
| A link always opens the same puzzle. | A letter's code reads back as that letter. A draw from the sack differs from the letter that it follows. | That the letter hasn't changed. post/pick.tests pins the sheet and par of all sixteen numbered letters, and of the sack's first fifty of each kind. |

The dealer refuses a repeated scrap, or more gossip than the format can bury, and gives up after 2,000 tries. The page would panic if that happened to one of its own letters. The sack's long letters take about 110 tries, and the worst of the 9,999 takes 406. All 9,999 nibbled letters were dealt and timed by hand, and the slowest six then opened in about half a second in Chromium. No test times them.

The proofs stop at rules/, post/, the choice of squares to draw and the text of a P.S.'s lines, and say nothing about a call that panics. How the page draws them is only tested, as is what it passes to the rules. Tests check the lines that are sent to the browser's voice, but none hears a real voice end one, and nobody has listened to the sound.

## The code

| In site/src | What it has |
|-|-|
| rules/ | The paper, the carrier's judgment, the solver, the dealer, what makes a sheet a puzzle, a P.S., and a try's saved form. Start with packet.stet and physics.stet |
| post/ | The letters' words and the sheets that are laid out by hand, their links, and the carrier's script |
| drawing/ | Plain functions for tiles, fitting a P.S., motion, drags and cross sections |
| state/ | The vars that views share, and all that changes them |
| views/ | The markup, each with its style sheet |

It uses Stet's look, icons, dialog, menus, tooltips and shortcuts. It leaves extra/undo, because a game is its list of moves and Undo needs the last move to play it backward. It leaves toasts, because Mr. Pry gives the notices, and a refused P.S. is explained in its own form.
