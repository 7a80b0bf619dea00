# Reviews

## 2027-01-09, of b8e594f

One bug was found. T is Twist and R is Rotate.

### Bug: the browser's Back button brings back an old round, and the next move wipes the later one

**Input.** In one tab of Chromium, with nothing saved:

1. Choose "Tie your own", and press T T.
2. Open a friend's link, /?tangle=TTT, in the same tab.
3. Choose "Tie your own", which has its 2 moves, and press R T T T R T. It now has 8 moves and 6 crossings.
4. Press the browser's Back button.
5. Press T, and reload.

**The right answer.** After step 4 the workshop has 8 moves and 6 crossings, and after step 5 it has 9 and 7. README.md's rule 4 says that a round that you come back to is as you left it. Its exception is for two tabs, and here there's only one.

**What it did.** After step 4 it showed 2 moves and 2 crossings, with no warning, and pressing "Tie your own" didn't change that. After step 5 it had 3 moves, and the six from step 3 were gone for good.

It happens both under `stet run` and with the built site on a plain file server. An order goes back in the same way: Mandu, left with 4 moves, came back with 1. Scores weren't harmed.

### For the owner to decide

Each of these was seen, and may be what you want.

1. **Should there be a way back to an unfinished surprise?** Press "Surprise me", play R T, and choose Mandu. The moves are still stored, but no button leads to them, and the link is gone from the address and from Back. Help says "you can leave one and come back to it", which is true of a surprise only if its link was copied first.
2. **Should "Start over" and "Tie it" be undoable?** Each wipes kept moves at once. Make 8 moves in the workshop and tie 2: Undo goes back to no moves, and never to the 8. On a phone, "Start over" is easy to hit by mistake. At 412 by 780, scroll to the bottom and tap Manti, which has kept moves. The page jumps up and puts "Start over" under the finger, so a second tap 0.6 s later wipes them. A quick double tap is ignored.
3. **Should a tab that's behind be able to overwrite a round?** Make 2 moves in one tab's workshop, and 6 more in a second's. One T in the first leaves 3 moves kept, with no warning. Pressing "Tie your own" there first doesn't catch it up.
4. **Should one move in a special wipe another's without asking?** R T in ?tangle=TTT, and then R in ?tangle=TT, leaves the first with no moves.
5. **Should the page say when it can't keep moves?** With the browser's storage full, T T R T in the workshop gives no warning, and a reload loses them. A score that can't be saved does give one.
6. **Should quick taps on the carts all count?** In the workshop, with reduced motion, four taps a quarter of a second apart on the top right cart's place made 2 twists. The other two were ignored as double presses. The Twist button counts all four.
7. **Should the hint say "Undo" during a look back?** On Zongzi, press T T T R seven times, look back, go to move 27 and ask which move is best. It says "Undo", which is disabled, while the look back says that Rotate is the best move.

### What else was tried, and held

- 5,000 random steps on the built page in Chromium, against a separate model: moves, Undo, all twelve orders, reloads, look backs, pulls and tied numbers. The figures, fractions, slips, warning and scores all agreed, and so did 3,500 drawings, whose crossings were read from the SVG.
- 1,500 random and repeating tangles of 30 crossings, read after every twist, outside the browser. No crossing was wrong, blurred or hidden, and no cart got stuck.
- Pulls of 959 orders that were won with slips, also outside the browser. Nine jammed, all with 20 crossings or more, as README.md says. The one of 20 was played on the page, which said so and counted the win.
- About 60 texts in the number box, with odd signs, digits and spaces, numbers past 2^64, and the rope's limit. A fraction with a million digits on each side took 8 s.
- Odd and very long links, blocked storage, damaged scores, held keys, Caps Lock, double presses at eleven screen sizes, and five-digit fractions on small screens.

No real phone and no other browser was tried.
