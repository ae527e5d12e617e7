# Fold the Letter Shut

This is a paper-folding puzzle that you play in a browser. Before there were envelopes, a letter was folded to be its own cover. You fold yours until the address is in front, the seal is behind and all the gossip is buried. Then you hand it to Mr. Pry, the carrier, who turns it over and reads out anything that still shows.

## Deliver your first letter

The game is written in Stet, and needs Node 22.15 or later. Stet's pages are experimental, and this one has been tried only in Chromium. Start it from this folder:

    stet run

1. Open <http://127.0.0.1:8080/?letter=1>. You see the front and the back of one sheet, at "0 folds · par 1".
2. On the front, drag the top right square onto the square to its left. The rightmost arrow above the front makes the same fold. Mr. Pry says "Not a word showing. How very unneighborly."
3. Press **Hand it over**. He looks at both sides, and the letter is postmarked PAID and earns three stars.
4. Press **Next letter** to go on.

If you get stuck, press **Undo**, **Hint** or **Show me**. The **?** button explains the game and lists its keys.

## What is proved, in short

It's proved that the paper never tears or passes through itself, and that each square is in one stack with a known side up. It's proved that Mr. Pry quotes just the scraps that show, and accepts just the packets that are shut. Any letter that opens, with or without a P.S., can be delivered with its stamp in front in par, and can't be delivered in fewer folds. A proved solver checks that each time a letter is opened.

The page around those rules is only tested. That includes the drawing, the drags and keys, the layout, the sound, and when a try is saved. It's also only tested that the dealer finds each letter, and that old links open the same letters. [The details](#what-is-proved-in-detail) follow the rules.

## The rules

### Folding

- You see both sides of one sheet. Each side of a square holds one print, so two prints may be back to back.
- You fold by dragging the paper, or by pressing the arrow at a crease. The front folds forward, and the back folds backward.
- A fold takes every layer, and it's the smaller part that moves. Moving the larger part would give the same packet on its other side.
- The tray below the letter counts the layers in each stack. It also shows the packet edge on, with its front at the top and a key to the colors.

### Holes, and what shows

- A hole is a square with its middle eaten away, and has no print on either side. Its rim folds, stacks and counts as a layer like any square.
- A face is *covered* if any square lies over it, even a hole. It's *buried* if a whole square does.
- From each side, a stack shows the near face of its first square that isn't a hole, however many holes lie over that. This is what *outermost* means. A stack of nothing but holes shows no face, only the desk.
- A face that's seen through a hole is never mirrored, and lies as its own square does, whichever way up the hole is. So it may be upside down, like any other.

### Delivery and stars

- A packet is *shut* when the address shows in front, the seal shows behind, and no gossip shows. All three count through a hole, and the address may be upside down.
- Mr. Pry accepts only a shut packet, and hands it back if it's face down.
- A shut packet is *prepaid* if its stamp is uncovered in front, and otherwise goes *postage due*. He can't postmark a stamp through a hole, and on either side the checklist calls that "under a hole".
- A delivery earns a star for being prepaid, one for using no more folds than par, and one for going without help for the whole try. Turning over, undoing and being read aloud cost nothing.
- *Par* is the fewest folds that deliver the letter at all, and it can always be met prepaid.

### The letters

- Letters 1 to 10 tell one story and get harder. Letters 11 to 16 tell another, and the mice have eaten holes in them. The last of them leads to a middling letter from the sack.
- The sack makes up more letters, which are short, middling, long or nibbled. The nibbled ones, nibbled-1 to nibbled-9999, are 4 by 4, with three holes, 11 scraps and par 4. Each of them opens within a second.
- The holes always matter. No letter with holes can be delivered unless its address or its seal shows through one.
- The page's address is a link to the letter that's open. It carries only the letter and its P.S.

### Mr. Pry and his help

- **Hint** gives the next move from where you are. At a dead end it names both ways back, if they differ: the fewest Undos to a packet that can be shut at all, and the fewest to one that can be sent prepaid.
- **Show me** plays the letter's own solution. It and Hint are the only things that count as *help*.
- Once the address or the seal is buried, he warns you which, and points to Undo.
- When he has the packet, he reads each side's uncovered scraps first. If any show through holes, he then says "And through this little hole…" once, and reads those. Each group is in the story's order.
- He finishes each line before he starts the next. A line shows for at least half a second, plus 60 ms a character, and that's his pace with Sound off, with no voice, or with one that fails. If the voice never finishes, he moves on at three times that. Pressing Hurry him up or closing the inspection stops the line at once.

### A P.S.

- Any letter can be given one P.S. Press **Add a P.S.**, type your words, choose a blank face on either side, and send the page's address to a friend. Show me waits while you write, and cancelling changes nothing.
- Add a P.S. is disabled while there's a move to undo. On a letter that has one, **Remove the P.S.** takes its place at all times, and opens the plain letter as the rack does.
- Spaces at both ends of the words are dropped, and those between them are kept. From 1 to 30 characters must be left. They're counted as a reader would, so a flag or an accented letter is one.
- The face reads "P.S. " and just those words, as plain text. To fit inside the square, they're drawn smaller if need be, and a very long word is broken.
- The first letter of the words settles their direction, for all of their lines and wherever they're shown. Words with no letter run left to right. Words that mix directions can't choose another, and a stretch that runs the other way is placed within its line as the browser sees fit.
- "P.S." always comes first and reads "P.S." It's on the right of right-to-left words on the paper, and on their left among English text.
- A P.S. is gossip like any scrap, and Hint and Show me bury it too. It comes last in the story's order, for Mr. Pry and in the delivered letter. Par is worked out afresh, and may be higher than the plain letter's.
- A blank face is refused if the letter could then not be shut, or only postage due, or in fewer folds postage due than prepaid. A P.S. that can't be added changes nothing, and the page says why. No face of letter 1 or 11 can take one, and the page says so when one is tried.
- A P.S. makes another letter, and so do other words or another face. The rack marks no letter as open meanwhile. Its stars are shown but not saved, and Next letter leads where the plain letter's does.
- The link carries it, as in `?letter=2&at=back-2-1&ps=Feed%20the%20goose.` The `at` is the side, the row and the column, counted from 1 as that side is shown when flat.
- If a link's P.S. can't be added, or the link names no letter, the P.S. is left off. The plain letter opens, and the page's address becomes that letter's. Mr. Pry says that it was left off until the letter is played or opened again.

### Tries, and what the browser keeps

- The browser keeps the best stars for each numbered letter, whether the sound is on, and the tries.
- A *try* is a letter's moves, turns included, and whether help was taken. Help stays with it through reloads, other letters, Undo and Unfold.
- A try is kept whenever its letter is *played*, which is making a move, taking one back, or taking help. Opening a letter or having it handed back isn't playing it.
- Each numbered letter has a place for one try. Letters from the sack and letters with a P.S. share 20 more places, which go to those most recently played. Removing a P.S. keeps its try.
- A letter opens as its try was left, and Undo goes back through every move. Show me and an inspection don't resume. Back and Forward show a letter just as a reload would, and change nothing that's kept.
- A delivery ends the try, prepaid or postage due, and frees its place. So the letter next opens flat, with no help counted. A packet that's handed back ends nothing. After a delivery, Back to the desk still shows the delivered game, and playing it makes it the kept try again.
- Choosing the letter that's already on the desk opens it again only if a delivery has ended its try. If another tab has played that letter since, it opens as that tab left it.
- Two tabs on the same letter each have their own game, and the one that was played last is kept.
- A try that's damaged, or has a move that can't be made, is dropped whole with its help, and the letter opens flat.
- If the browser refuses a save, or keeps nothing, the game still plays and nothing is said. The letter next opens as it was last saved, even by Back or Forward.

### Layout, phones and fingers

- A *notice* is a hint, a warning, or word that a P.S. was left off. In a window up to 980 px wide, it's repeated above the tools.
- No tool moves because a notice comes or goes, at any width. So room is always kept for one above the tools, and Mr. Pry's speech bubble is always the size of his longest remark.
- A window counts as a phone if it's up to 620 px wide, or up to 980 px wide and 500 px high. It has Hand it over among the tools, and not under the checklist. Its tools and any notice stay in view, and every square and arrow can be scrolled clear of them.
- The P.S.'s button is below the paper in a window up to 620 px wide, and otherwise among the tools.
- Where sixteen letters won't fit in a row, the rack has two rows of eight.
- One finger folds in any direction, and doesn't scroll. Two fingers on the paper zoom, and never fold it.
- A second finger cancels a drag wherever it lands on the page, and no drag folds until all fingers have lifted. It doesn't stop Show me.

## What is proved, in detail

The proofs cover the game's rules, and not the page around them. For every rule below, it's only tested that the page asks the right question and then draws, words and saves the answer correctly. It's also only tested that nothing crashes, apart from a fold or a turn, which is proved not to.

| Rule | Proved | Only tested |
|-|-|-|
| Every square is in exactly one stack, with a known side up. | However the sheet is folded, each square is in one stack, at a height of its own, and no stack is empty. A print changes sides only when its square is turned over. | The tray that shows the stacks. |
| Paper never passes through paper. | The sheet never tears, and never passes through one of its own bends. A flap lands on the outside with its layers reversed, and a covered face stays covered. | A flap in flight. |
| A move does what was asked. | Any flap of up to half the packet can be folded, and no other. It hinges on the chosen crease, takes every layer, and turns over nothing else. Turn over swaps front with back, and left with right. Undo takes back just the last move. | Which move a drag, an arrow or a key asks for, and that two fingers ask for none. |
| A hole shows exactly the first whole square beneath it. | From each side, a stack shows its first whole square and no other. The drawing, the checklist and Mr. Pry are all given those same faces. | How a hole looks, and what a screen reader is told. |
| The carrier reads only faces that are really outermost, and anything that still shows. | He quotes every scrap that shows, and no other, and knows which show through holes. He accepts a packet exactly when it's shut, and charges postage exactly when it isn't prepaid. Any fault that he finds is a real one. | That he quotes each scrap once and in order, with "And through this little hole…" in its place. |
| Each letter dealt comes with a folding sequence that hides all its gossip. | Every letter has one address, one stamp, one seal, each scrap of its story once, and moves that send it prepaid. That's checked on every deal, by a proved check, and a sheet that fails is thrown away. Dealing always ends. | That the dealer finds a letter before it gives up. |
| Par is true, and the holes always matter. | No letter can be shut in fewer folds than par, even postage due. One with holes can be shut only with its address or its seal showing through one. The solver checks both each time that a letter is opened. | Each letter's par and its numbers of holes and scraps, and that 11 to 13 are the owner's sheets. |
| The solver misses nothing. | From any packet, it finds a way to shut the letter whenever there is one, and no way has fewer folds. The same goes for sending it prepaid. | Which of several equally short ways it picks. |
| A hint is good advice. | A hinted fold begins a way to shut the letter, and a hinted turn shuts it. He says "Hand it over" only of a shut packet, and "It can't be done from here" exactly when no moves would shut it. Each count of Undos is the fewest that does what he says. | That following hints gets the stamp in front while that can be done, and meets par from a flat sheet. |
| Stars are earned. | Only a shut letter gets stars: one if it's prepaid, one for no more folds than par, and one for no help. Once a try counts as helped, no move or Undo changes that. | That Hint and Show me count as help, and that the best stars are kept. |
| A letter comes back as its try was left. | A try reads back with the same moves and help that it was written with. Even a damaged one never gives a move that can't be made. | When a try is saved and ended, that it's kept under its own letter, the 20 shared places, two tabs, and Back and Forward. |
| A P.S. is just the words that were typed, on the face that was chosen. | Words pass exactly when 1 to 30 characters are left without the spaces at their ends. If the P.S. is added, the chosen face was blank and now has "P.S. " and those words. No other face changes, and it comes last in the story. Breaking it into lines adds and loses nothing. | The form, and that the words are drawn as plain text, run the way of their first letter and fit their square. |
| A P.S. never spoils the puzzle. | The new letter can be sent prepaid and has a true par, as the solver checks each time, and its holes still matter. A blank face is refused only if the letter could then not be shut, or only postage due, or in fewer folds postage due than prepaid. | That the page gives the right reason for a refusal, and is right when it says that no face will do. |
| A link carries its P.S., and a plain letter is as it was. | A link's letter, face and words read back as they were written. It opens with that P.S. if that can be added, and otherwise opens the plain letter and reports the P.S. as left off. Letters that differ in their words or face never share a name for their tries. | That the words survive the page's address, that `at` is side, row and column, that a P.S.'s stars aren't saved, and Next letter. That a plain letter is as it was. |
| A link always opens the same puzzle. | A link names the letter that it was made for. A draw from the sack never names the letter that's already open. | That the letter hasn't changed between versions. Tests pin the sheet and par of all sixteen numbered letters, and of the sack's first fifty of each kind. |
| The tools stay put, and a phone keeps them in view. | Nothing. | Where they are, in windows of each layout. No test uses a real phone. |
| Mr. Pry finishes each line. | Nothing. | How long each line shows, with stand-in voices and with none. No test hears a real voice, and nobody has listened to the sound. |

The dealer gives up after 2,000 attempts, and the letter would then fail to open. The sack's long letters take about 110, and the worst of the 9,999 takes 406. No test times the nibbled letters. When all 9,999 were timed by hand, the slowest six opened in about half a second in Chromium.

## Working on it

    stet run --watch    # serves the page, and rebuilds it as you edit
    stet prove          # proves the claims
    stet test           # runs the tests, some of them in Chromium
    stet test --scripts # also runs the scripts in test/

| In site/src | What it has |
|-|-|
| rules/ | The paper, the carrier's judgment, the solver, the dealer, what makes a sheet a puzzle, a P.S., and a try's saved form. Start with packet.stet and physics.stet. |
| post/ | The letters' words and the sheets that are laid out by hand, their links, and the carrier's script for an inspection. |
| drawing/ | Plain functions for tiles, lettering and its direction, motion, drags and cross sections. |
| state/ | The vars that views share, and all that changes them. Start with desk.stet. |
| views/ | The markup, each with its style sheet. What Mr. Pry says while he waits is in remarks.stet. |

A file's tests are beside it. The page tests share the helpers in site/src/helpers.tests, and the others share the sheets in rules/helpers.tests.

The scripts in test/ drive the built page, and need Python 3 and Chromium. They check what a page test can't: a page that Back brings back as it was left, where each character of a P.S. lands, zooming, and the mouse's other buttons and Ctrl-click.

The page uses Stet's look, icons, dialog, menus, tooltips and shortcuts. It leaves extra/undo, because a game is its list of moves and Undo needs the last move to play it backward. It leaves toasts, because Mr. Pry gives the notices, and a refused P.S. is explained in its own form.
