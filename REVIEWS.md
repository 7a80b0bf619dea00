# Reviews

The bug below is fixed, and the owner has settled the questions. README.md says what holds today.

## 2027-01-09, of b8e594f

One bug was found. T is Twist and R is Rotate.

### Bug: the browser's Back button brings back an old round, and the next move wipes the later one

**Input.** In one tab of Chromium, with nothing saved:

1. Choose "Tie your own", and press T T.
2. Open a friend's link, /?tangle=TTT, in the same tab.
3. Choose "Tie your own", which has its 2 moves, and press R T T T R T. It now has 8 moves and 6 crossings.
4. Press the browser's Back button.
5. Press T, and reload.

**The right answer.** After step 4 the workshop has 8 moves and 6 crossings, and after step 5 it has 9 and 7. README.md's rule 4 says that a round that you come back to is as you left it. Its exception is for two tabs, and here there's only one.

**What it did.** After step 4 it showed 2 moves and 2 crossings, with no warning, and pressing "Tie your own" didn't change that. After step 5 it had 3 moves, and the six from step 3 were gone for good.

It happens both under `stet run` and with the built site on a plain file server. An order goes back in the same way: Mandu, left with 4 moves, came back with 1. Scores weren't harmed.

### For the owner to decide

Each of these was seen, and may be what you want.

1. **Should there be a way back to an unfinished surprise?** Press "Surprise me", play R T, and choose Mandu. The moves are still stored, but no button leads to them, and the link is gone from the address and from Back. Help says "you can leave one and come back to it", which is true of a surprise only if its link was copied first.
2. **Should "Start over" and "Tie it" be undoable?** Each wipes kept moves at once. Make 8 moves in the workshop and tie 2: Undo goes back to no moves, and never to the 8. On a phone, "Start over" is easy to hit by mistake. At 412 by 780, scroll to the bottom and tap Manti, which has kept moves. The page jumps up and puts "Start over" under the finger, so a second tap 0.6 s later wipes them. A quick double tap is ignored.
3. **Should a tab that's behind be able to overwrite a round?** Make 2 moves in one tab's workshop, and 6 more in a second's. One T in the first leaves 3 moves kept, with no warning. Pressing "Tie your own" there first doesn't catch it up.
4. **Should one move in a special wipe another's without asking?** R T in ?tangle=TTT, and then R in ?tangle=TT, leaves the first with no moves.
5. **Should the page say when it can't keep moves?** With the browser's storage full, T T R T in the workshop gives no warning, and a reload loses them. A score that can't be saved does give one.
6. **Should quick taps on the carts all count?** In the workshop, with reduced motion, four taps a quarter of a second apart on the top right cart's place made 2 twists. The other two were ignored as double presses. The Twist button counts all four.
7. **Should the hint say "Undo" during a look back?** On Zongzi, press T T T R seven times, look back, go to move 27 and ask which move is best. It says "Undo", which is disabled, while the look back says that Rotate is the best move.

### What else was tried, and held

- 5,000 random steps on the built page in Chromium, against a separate model: moves, Undo, all twelve orders, reloads, look backs, pulls and tied numbers. The figures, fractions, slips, warning and scores all agreed, and so did 3,500 drawings, whose crossings were read from the SVG.
- 1,500 random and repeating tangles of 30 crossings, read after every twist, outside the browser. No crossing was wrong, blurred or hidden, and no cart got stuck.
- Pulls of 959 orders that were won with slips, also outside the browser. Nine jammed, all with 20 crossings or more, as README.md says. The one of 20 was played on the page, which said so and counted the win.
- About 60 texts in the number box, with odd signs, digits and spaces, numbers past 2^64, and the rope's limit. A fraction with a million digits on each side took 8 s.
- Odd and very long links, blocked storage, damaged scores, held keys, Caps Lock, double presses at eleven screen sizes, and five-digit fractions on small screens.

No real phone and no other browser was tried.

## 2027-01-09, a second review, of 47a0e8b

No new bug was found. The code hasn't changed since the review above, so its bug and its questions are still open. This one looked where that one didn't: at other browser settings, touch, long sessions, and the frames between one rest and the next.

### For the owner to decide

Each of these was seen in Chromium, on the built site, and may be what you want.

1. **Should the page say so when the browser has no WebAssembly?** Start Chromium with `--js-flags=--jitless`, which turns it off, and open the page. It stays empty, with no game and no message. Neither SPEC.md nor README.md says that WebAssembly is needed.
2. **Should the page fit a phone with large text?** Set the browser's font size to 24 px, on a screen of 390 by 700, and choose Zongzi. The count of crossings is off the right edge, and so is part of Twist, and of "Play on from here" in a look back. The page can't be scrolled sideways to them, though each button can still be pressed. It's cut off too with 20 px at 360 wide, and with the usual 16 px at 288 wide.
3. **Should a second press of "Tie it" look like a refusal?** Type 3/5, and double-click "Tie it" or press Enter twice. The first press replaces the moves and empties the box, and the second refuses the empty box. So "Type a whole number, a fraction or a decimal…" shows, as if 3/5 had been refused and the old moves were safe.
4. **Should the game's keys work in other alphabets?** With the key events of a Russian layout, where the T and R keys type е and к, they make no move. The buttons and carts don't depend on the layout.

### What else was tried, and held

- Every way to make up to six twists, with up to three rotations before each, outside the browser. That's 5,460 twists, and in all 333,060 frames of their films the ropes crossed as the moves say and the customers were placed without an error.
- About 2,800 pulls, outside the browser: each of those tangles that's free or one rotation from it, a rope with 1 to 30 loops, and 1,421 puzzles drawn as surprises are and won in the fewest moves. None jammed or kept a crossing.
- 2,500 random steps on the page that didn't wait for the films: moves, Undo, look backs, pulls, six of the orders, reloads, resizing and freezing the tab. The moves, crossings and scores agreed with a separate model, through 175 wins.
- Quitting and restarting the browser, and a win in a tab that was frozen while another won twice. No round or score was lost. A score that a full storage refused was saved with the next win, once there was room.
- 3,000 twists and Undos at the rope's limit, and 200 pulls and look backs, with reduced motion. Memory stayed under 10 MB, and the 3,000 left the drawing exactly as it was. With films, 600 such presses at five a second held about 500 MB, most of which was freed at a pause.
- A processor slowed six times, on which tying 30 took 2.4 s and finding a jam took 3 s.
- Swiping to scroll from a cart, right and middle clicks, Ctrl, Alt and Meta with T, keys after the focused button is disabled, forced colors, and plain http under a name other than localhost.
- Nine screens from 320 by 256 to 768 by 1024, with phones on their sides among them. At the usual font size, no button or figure was cut off, and no button was covered.

The phones were emulated, and no other browser was tried.
