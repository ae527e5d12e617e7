# Reviews

## 2027-01-08, after "P.S. One more thing" (27e3e42)

One small bug, in how a P.S. is drawn. None was found in the folding, the verdicts, the hints or what's saved.

### What was tried

All of it was on the built page, in Chromium.

- **The rules, against a separate model of folded paper with its own search.** That covered all 16 numbered letters and five from the sack, a P.S. on each of their 251 blank faces, and 400 random folds, turns, Undos and reloads. Par, the faces described, the count of scraps, hints, postage and refusals all agreed.
- **Odd words,** typed and then opened in another browser: 30 wide or narrow letters, runs of spaces, tabs, emoji, piled accents, Russian, Hebrew and Arabic. Also links with broken escapes, missing or repeated parts, and the largest numbers.
- **Doing things twice or at the wrong time:** double clicks, a held Enter, shortcuts inside dialogs, Back and Forward, and two tabs.
- **Storage:** a 21st try, a try cut short, and storage that's full or blocked.
- **Looks:** a phone upright and on its side, and a P.S. through a hole during a drag.

Not tried: other browsers, a real voice, a screen reader, and Chinese or Indian scripts, for which there was no font.

### Bugs

**1. A P.S. in Hebrew can be drawn with its words out of order.**

- **Input:** on letter 2, on the back at row 2, column 1, add the words below, which mean "Buy 2 cakes and another 12 eggs". Then open the page's link in another browser.

  תקנה 2 עוגות ועוד 12 ביצים

- **Right answer:** read from right to left, the last line is "12" and then the word for eggs, as it is when Mr. Pry quotes it. The ticket says that "my friend's page shows just the words that I typed".
- **What it did:** the last line has "12" at its left end, so it reads "eggs 12". A comma or a question mark that ends a line also lands before its words, as on the first two lines of this one, "Hello, how are you? Bye!":

  שלום, מה שלומך? ביי!

  The link and the page's text are right, so only the picture shows it.

### For the owner to decide

Each of these was seen, and none breaks a rule as it's written.

1. **Should letters 1 and 11 offer Add a P.S.?** All five blank faces of each are refused, and the player learns that only after typing the words and choosing a face. Letter 1 is where a newcomer starts. Elsewhere 44 of the 241 blank faces tried were refused, and the form doesn't mark them.
2. **Should a link end in the P.S.'s own punctuation?** The ticket's example ends in a full stop, which some chat apps leave out of a link. `?letter=2&at=back-2-1&ps=Feed%20the%20goose` opens as "P.S. Feed the goose", with no warning. A link that's cut shorter likewise shows fewer words.
3. **Should help on a letter with a P.S. count against the plain letter?** On letter 2 with the ticket's P.S., press Show me, remove the P.S., and make the same two folds. That earns three stars, with "Without help".
4. **Should a second tab be able to erase a try and its help?** Open letter 4 in two tabs. Take a hint and fold in one, and then turn over in the other. The first reloads with its fold gone and no help counted. README.md says that the one played last is kept.
5. **Should a phone on its side keep the tools in view?** At 844 by 390 or 667 by 375, the tools are below the screen. So the buried warning isn't seen, and nor is the notice that a link's P.S. was left off, which goes at the first move. README.md counts only windows up to 620 px wide as phones.

## 2027-01-08, a second look at the same code (2d87f43)

One bug: the browser's Back can lose a try and its help. The review above still stands, as no code has changed.

### What was tried

All of it was on the built page, in Chromium, and aimed at what the review above left out.

- **The tray and the drawn faces, against a separate model.** Over 331 random moves on 19 letters, every face, its color and its way up agreed. So did the counts of layers, and the lists and edge-on pictures of 662 chosen stacks, bends included.
- **Drags.** 220 of them, by mouse and by touch, on both sides of four letters, each made the fold that was meant. Escape and a cancelled touch made none.
- **Saves from before each of the last three tickets,** made by those versions and then opened in this one. Sheets, par, hints, stars and tries were the same, on all the numbered letters that each had, and on 50 from the sack.
- **The sack.** 600 random letters, about half of them numbered above 9,999, each opened within a quarter of a second, with their words inside their squares. Hint came at once after 301 moves.
- **Leaving in the middle:** Back during a turn, a drag, Show me and an inspection, and Back after following a link.
- **Twelve widths from 280 to 2,560 px,** on seven letters. No button was covered, and nothing scrolled sideways.
- **Also** the keyboard's focus, repeated taps, a slow stand-in voice, two tabs delivering different letters, damaged stars, and a P.S. that looks like a path or a script.

Still not tried: other browsers, a real phone, a real voice and a screen reader.

### Bugs

**1. After a link is followed, Back shows an old state of a letter, and the next move erases its try and its help.** It takes only one tab.

- **Input:**
  1. Open `?letter=4`.
  2. In the same tab, open `?letter=2&at=back-2-1&ps=Feed%20the%20goose.` from the address bar, as with a friend's link.
  3. Choose 4 in the rack. On the front, fold in the right column and then the left column, and press Hint.
  4. Press the browser's Back twice, which returns to letter 4.
  5. Press Turn over, and reload.
- **Right answer:** "2 folds · par 3" after steps 4 and 5, with help counted. README.md says that "a letter opens as it was left", and that "help stays with the try". The ticket that asked for tries says "however a letter is opened". A reload between steps 4 and 5 does give that.
- **What it did:** step 4 shows a flat sheet, at "0 folds · par 3". After step 5 the two folds are gone for good, and no help is counted. Nothing is said.
- **It also gives a star that wasn't earned.** With nothing saved, open `?letter=1`, and then the page's bare address, as from a bookmark. Press Hint, and then Back. On the front, fold in the right column, and hand it over. That should earn two stars and "With some help". It earns three and "Without help", and the rack keeps them.

Back was right when the letters had been changed only by the rack.

### For the owner to decide

Each of these was seen, and none breaks a rule as it's written. The numbers go on from the review above.

6. **Should the tools stay put on a tablet?** From 621 to 980 px wide, they move 29 px as a hint comes or goes, so a second tap can land on another button. At 768 by 1024, open the link in step 2 above, press Hint, and tap Turn over twice in one spot, a second apart. The second tap presses Remove the P.S. The try is kept, but the page's address no longer has the P.S.
7. **Should a phone be able to scroll or zoom from the paper?** At 390 by 700, letter 10 has most of its back below the screen, and the paper takes up three quarters of the width. A swipe up on it makes a fold, and so does spreading two fingers to read the small print. Undo takes either back.
8. **Should the edge-on pictures follow a high-contrast theme?** With forced colors on a light background, their paper is cream on white, so the layers and bends can hardly be seen. The list beside them can still be read.
