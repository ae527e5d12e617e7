# Reviews

## 2027-01-08, after "P.S. One more thing" (27e3e42)

One small bug, in how a P.S. is drawn. None was found in the folding, the verdicts, the hints or what's saved.

### What was tried

All of it was on the built page, in Chromium.

- **The rules, against a separate model of folded paper with its own search.** That covered all 16 numbered letters and five from the sack, a P.S. on each of their 251 blank faces, and 400 random folds, turns, Undos and reloads. Par, the faces described, the count of scraps, hints, postage and refusals all agreed.
- **Odd words,** typed and then opened in another browser: 30 wide or narrow letters, runs of spaces, tabs, emoji, piled accents, Russian, Hebrew and Arabic. Also links with broken escapes, missing or repeated parts, and the largest numbers.
- **Doing things twice or at the wrong time:** double clicks, a held Enter, shortcuts inside dialogs, Back and Forward, and two tabs.
- **Storage:** a 21st try, a try cut short, and storage that's full or blocked.
- **Looks:** a phone upright and on its side, and a P.S. through a hole during a drag.

Not tried: other browsers, a real voice, a screen reader, and Chinese or Indian scripts, for which there was no font.

### Bugs

**1. A P.S. in Hebrew can be drawn with its words out of order.**

- **Input:** on letter 2, on the back at row 2, column 1, add the words below, which mean "Buy 2 cakes and another 12 eggs". Then open the page's link in another browser.

  תקנה 2 עוגות ועוד 12 ביצים

- **Right answer:** read from right to left, the last line is "12" and then the word for eggs, as it is when Mr. Pry quotes it. The ticket says that "my friend's page shows just the words that I typed".
- **What it did:** the last line has "12" at its left end, so it reads "eggs 12". A comma or a question mark that ends a line also lands before its words, as on the first two lines of this one, "Hello, how are you? Bye!":

  שלום, מה שלומך? ביי!

  The link and the page's text are right, so only the picture shows it.

### For the owner to decide

Each of these was seen, and none breaks a rule as it's written.

1. **Should letters 1 and 11 offer Add a P.S.?** All five blank faces of each are refused, and the player learns that only after typing the words and choosing a face. Letter 1 is where a newcomer starts. Elsewhere 44 of the 241 blank faces tried were refused, and the form doesn't mark them.
2. **Should a link end in the P.S.'s own punctuation?** The ticket's example ends in a full stop, which some chat apps leave out of a link. `?letter=2&at=back-2-1&ps=Feed%20the%20goose` opens as "P.S. Feed the goose", with no warning. A link that's cut shorter likewise shows fewer words.
3. **Should help on a letter with a P.S. count against the plain letter?** On letter 2 with the ticket's P.S., press Show me, remove the P.S., and make the same two folds. That earns three stars, with "Without help".
4. **Should a second tab be able to erase a try and its help?** Open letter 4 in two tabs. Take a hint and fold in one, and then turn over in the other. The first reloads with its fold gone and no help counted. README.md says that the one played last is kept.
5. **Should a phone on its side keep the tools in view?** At 844 by 390 or 667 by 375, the tools are below the screen. So the buried warning isn't seen, and nor is the notice that a link's P.S. was left off, which goes at the first move. README.md counts only windows up to 620 px wide as phones.
