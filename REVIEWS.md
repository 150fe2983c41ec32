# Reviews

## 2027-01-08, of c959c0f

**No bug found.** R1C2 is row 1, column 2.

### What was tried

All of it was on the built page in Chromium. Touch was emulated, and no real phone was used.

- About 6,600 random steps by mouse, finger and key, at four window sizes, beside a separate model
  in exact fractions. After each, the rack, notes, tentative marks, Undo, Redo, every verdict and the
  sentence on where the line balances agreed.
- Hints alone finished the twelve runs and 38 new extra ones, half of them from part-done racks. In
  those 483 hints, the ways and their count matched a separate search. A count by trial found one
  solution for each of the twelve, and for the 18 extra runs smaller than 6 × 6.
- A new 6 × 6 took under half a second in each of 20 tries.
- Two tabs, coming Back to a page after another tab's moves, full storage, a damaged logbook, and one
  from before notes and guesses.
- Double presses, Undo or Escape during a drag, keys with a dialog open, and Undo after the ride.
- What's in view on every timetabled run at 390 × 800 and 844 × 390, triangles over wheels' numbers
  on 600 random racks, and the heaviest row at nine sizes from 320 px wide.

Two kinds of tap did nothing, and aren't counted as bugs. One is a tap on a button that has just
taken another's place, such as "Fill it in" a quarter of a second after "Show me". The other, seen in
one random session, came just after a flicked drag. A plain HTML page loses that tap too.

### For the owner to decide

README.md names the first four. Each was seen, and the first three can lose work.

1. **A tab on a replaced extra run loses it without a question.** Make a 4 × 4 and put a wheel in. In
   a second tab, press "New 5 × 5" and "Replace it". Put two more wheels in the first tab's rack, and
   press "New 4 × 4" there. Nothing is asked, and there's no way back to that rack. A reload loses it
   too, if the second tab made the last move.
2. **"Empty the rack" doesn't ask, and only Undo brings the work back.** After a reload it's gone. An
   emptied extra run no longer counts as begun, so "New 5 × 5" replaces it unasked, and Undo is off.
3. **An extra run that's begun during the search for a new one is replaced unasked.** With an
   untouched 4 × 4 in two tabs, press "New 6 × 6" in one, and put a wheel in the other before it
   opens. That move is erased from the logbook. This needs a slow search, and was seen with the
   processor slowed six times.
4. **A near miss reads as a gap of nothing.** On run 12, put the 9 in R3C3 and the 5 in R3C4:
   "Balances now at 3.36, which is 0.00 right of its mark." The miss is 1/238.

These are small, and no rule settles them.

5. **After a mouse drag within the rack, keys act on two different spaces.** On run 3, put the 1 in
   R1C1 and the 6 in R2C2, and drag the 1 onto the 6. C weighs column 2, where the 1 landed, but
   Backspace takes the 6 out of R1C1.
6. **Rubbing out with Backspace puts the picked wheel down.** With the pencil on, pick the 5, press
   R1C1, and press Backspace. Pressing R1C2 then crosses it out, and doesn't note the 5.
7. **At 568 × 320, the second pull sticks out of its card.** On run 12, fill row 3 with 5 to 10, and
   its figure runs past the screen's edge. It fits at both sizes that README.md promises.
