# Reviews

## 2027-01-08, of c959c0f

**No bug found.** R1C2 is row 1, column 2.

### What was tried

All of it was on the built page in Chromium. Touch was emulated, and no real phone was used.

- About 6,600 random steps by mouse, finger and key, at four window sizes, beside a separate model
  in exact fractions. After each, the rack, notes, tentative marks, Undo, Redo, every verdict and the
  sentence on where the line balances agreed.
- Hints alone finished the twelve runs and 38 new extra ones, half of them from part-done racks. In
  those 483 hints, the ways and their count matched a separate search. A count by trial found one
  solution for each of the twelve, and for the 18 extra runs smaller than 6 × 6.
- A new 6 × 6 took under half a second in each of 20 tries.
- Two tabs, coming Back to a page after another tab's moves, full storage, a damaged logbook, and one
  from before notes and guesses.
- Double presses, Undo or Escape during a drag, keys with a dialog open, and Undo after the ride.
- What's in view on every timetabled run at 390 × 800 and 844 × 390, triangles over wheels' numbers
  on 600 random racks, and the heaviest row at nine sizes from 320 px wide.

Two kinds of tap did nothing, and aren't counted as bugs. One is a tap on a button that has just
taken another's place, such as "Fill it in" a quarter of a second after "Show me". The other, seen in
one random session, came just after a flicked drag. A plain HTML page loses that tap too.

### For the owner to decide

README.md names the first four. Each was seen, and the first three can lose work.

1. **A tab on a replaced extra run loses it without a question.** Make a 4 × 4 and put a wheel in. In
   a second tab, press "New 5 × 5" and "Replace it". Put two more wheels in the first tab's rack, and
   press "New 4 × 4" there. Nothing is asked, and there's no way back to that rack. A reload loses it
   too, if the second tab made the last move.
2. **"Empty the rack" doesn't ask, and only Undo brings the work back.** After a reload it's gone. An
   emptied extra run no longer counts as begun, so "New 5 × 5" replaces it unasked, and Undo is off.
3. **An extra run that's begun during the search for a new one is replaced unasked.** With an
   untouched 4 × 4 in two tabs, press "New 6 × 6" in one, and put a wheel in the other before it
   opens. That move is erased from the logbook. This needs a slow search, and was seen with the
   processor slowed six times.
4. **A near miss reads as a gap of nothing.** On run 12, put the 9 in R3C3 and the 5 in R3C4:
   "Balances now at 3.36, which is 0.00 right of its mark." The miss is 1/238.

These are small, and no rule settles them.

5. **After a mouse drag within the rack, keys act on two different spaces.** On run 3, put the 1 in
   R1C1 and the 6 in R2C2, and drag the 1 onto the 6. C weighs column 2, where the 1 landed, but
   Backspace takes the 6 out of R1C1.
6. **Rubbing out with Backspace puts the picked wheel down.** With the pencil on, pick the 5, press
   R1C1, and press Backspace. Pressing R1C2 then crosses it out, and doesn't note the 5.
7. **At 568 × 320, the second pull sticks out of its card.** On run 12, fill row 3 with 5 to 10, and
   its figure runs past the screen's edge. It fits at both sizes that README.md promises.

## 2027-01-08, second review, of b687fee

**One bug found,** on a phone with enlarged text. This review looked where the one above didn't, and
leaves its seven questions as they are.

### The bug

1. **With enlarged text or a very narrow screen, rows get another row's number and tag.**
   - **Input.** Open run 12 at 260 × 533, which is a 390 × 800 phone zoomed to 150%. Or open it at
     390 × 800 with the browser's font size set to 24 px. Drag the 3 into R5C1.
   - **Right answer.** That row has "5" on its left, and its own tag, "1" with a tick, on its right.
     SPEC.md gives the player the exact mark of each row, and README.md says to press "the tag at the
     end of a line". A tag doesn't show its row's name, so its place is what says whose mark it is.
   - **What it did.** The 3's row has "4" on its left and row 4's tag, "2 9/11" with no tick, on its
     right. The tags and numbers of rows 2, 3 and 4 stand beside rows 3, 4 and 5, and those of rows 5
     and 6 hang below the rack. So the player reads the wrong mark for a row, and reads the columns'
     triangles against the wrong numbers. The verdicts themselves are right.
   - **Where else.** On both timetabled 6 × 6 runs, some tags are beside the wrong row at 280 × 653
     with no zoom, and at 360 × 740 with a 20 px font. So are run 10's (5 × 5) at 150%, and run 7's
     (4 × 4) at 200%. All is well at 320 px wide with the usual font.

### What was tried

All of it was on the released page in Chromium. Touch was emulated, zoom was a window of the zoomed
size, and no real phone was used.

- The words of about 1,600 hints on 120 runs, against separate sums: the weights that a nudge allows,
  what each of 72 ruled-out ways spoils, and that "Fill it in" does just what the hint said. Also 526
  hints about a mistake, and 382 moves made while a hint was up. All agreed.
- The seesaw's distances, sums, totals and direction of tilt, about 3,800 times. All agreed.
- 408 pairings of window and font size, from 320 to 3440 px wide. Every button could be reached, but
  that the "?" runs off a 320 px screen with a 24 px font. Also dark mode, forced colors, and extra
  runs, dialogs and the ride on a phone, upright and on its side.
- Drags by pen, by the other mouse buttons, with a second finger, after a long rest, out of the
  window, and while scrolling or turning the phone. The Tab order, and keys after the focus is lost.
- "Replace your extra run?" with Escape, Enter held down, a double press, and another tab's move.
  Nothing was replaced. Leaving, reloading or opening the help as the tram goes.
- Quitting and restarting the browser, storage that's refused or cleared, and a frozen tab.
- Times on 28 large runs: at worst 0.13 s for a move, 0.05 s for a first hint and 0.4 s to load.

### For the owner to decide

These are small, and no rule settles them.

1. **A column's triangle can cover a row's.** It hid about a third or more of one in 12 places on 240
   new extra runs, and in none on the timetable. With row 2 at 1 10/17 and column 2 at 2 6/13, only
   slivers of the red one show. The tag still has the mark.
2. **Scrolling during a mouse drag leaves the outline behind.** At 500 × 560 on run 3, drag a wheel
   over R1C2, scroll down 100 px without moving the mouse, and let go. R1C2 was outlined, but the
   wheel lands in R2C2, under the pointer.
3. **On a Russian keyboard, the X and P keys do nothing,** though Ctrl+Z works.
4. **Undo goes back 1,000 steps at most,** which README.md doesn't say.
