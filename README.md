# Cheese on the Valley Tram

This is a logic puzzle that you play in a browser. The tram down from the dairy carries a square
rack, and its loading plan marks the exact point where each row and column has to balance. Place
every wheel of cheese to meet the plan, and the load glides down to the village.

Each puzzle is called a *run*. The timetable has twelve, from 3 × 3 to 6 × 6, and makes extra ones on
demand.

## Starting it

You need Stet, and Node 22.15 or later. Run this in the project's folder, and then open
http://127.0.0.1:8080.

    stet run

## How to play

The wheels wait on the *dock*, and each shows its weight in kilograms. Drag one into the rack, or
press it and then a space. To take it back, drag it out again. Press an open space to cross it out.

A *line* is a row or a column. Its *mark* is drawn as a triangle, and written on the tag at its end.
A wheel pulls by its weight times its distance from the mark, and the line balances when the two
sides pull equally. Press a tag to see that line tip on the seesaw, with its pulls worked out.

If you're stuck, "Pencil" notes the weights that a space might have, and "Try a guess" sets a point
to go back to. "Hint" names a line to look at, and then shows the reasoning. The "?" lists the keys.

### An example

A first visit opens run 1, with an empty rack and wheels of 1, 2, 3 and 4 kg. The rows' marks are
1 1/3, 2 and 3, and the columns' are 1, 1 3/4 and 3.

1. A mark on an end space means a lone wheel, right on it. So column 1 has a wheel only at the top,
   and column 3 and row 3 have one only in the bottom right corner.
2. Row 1's mark is 1/3 from its first space and 2/3 from its second, so the first wheel weighs twice
   as much as the second. Column 2's mark is 3/4 from its first space and 1/4 from its second, so the
   lower wheel weighs three times as much as the upper. Only the 2, the 1 and the 3 fit.
3. Put the 2 in row 1, column 1, and the 1 to its right. The seesaw shows a left pull of
   2 × 1/3 = 2/3 and a right pull of 1 × 2/3 = 2/3, and says "Balanced, exactly on its mark."
4. Put the 3 in the middle, and the 4 in the bottom right corner.

The rack now looks like this. The tram sets off, and about eight seconds later the page says
"Delivered!"

    2 1 .
    . 3 .
    . . 4

## The rules

The first three are from the brief.

1. **Every listed wheel is used once.** No two wheels of a load weigh the same.
2. **Balance is exact.** The spaces of a line stand at 1, 2, 3 and so on, and the line balances when
   its center of mass equals its mark, as a fraction. An empty line doesn't balance.
3. **A line is called impossible only when no placement of the remaining wheels could bring it to
   its mark.** The remaining wheels are those on the dock. Each line is judged alone, so one that
   "could still balance", or already does, may yet be wrong for the rack as a whole.

### Crosses, notes and guesses

- They never change a pull, where a line balances, whether it's impossible, or whether the load is
  finished. But a line that could balance only by using a crossed space is told so, and hints read
  the crosses.
- A wheel can go over a cross. A wheel or a cross hides its space's notes, and doesn't erase them. A
  space with only notes is still open.
- While the pencil is on, putting a wheel in a space, by press, drag or key, moves no wheel. It notes
  that weight, or rubs that note out. Only an open space takes a note, and only of a listed weight.
  Crossing out and taking back work as ever.
- "Pencil", or P, switches the pencil. It's off after a reload or a change of run.
- Backspace or Delete on an open space rubs out its notes, with the pencil on or off.
- A picked wheel stays picked when you switch the pencil, and when you note or rub out with it on,
  even if nothing changes. Press the wheel again to put it down.
- A note is struck through while its wheel is in the rack. The ride shows no notes, and changing them
  on a finished load doesn't send the tram off again.
- "Try a guess" remembers the wheels, crosses and notes. Guesses go three deep at most. Finishing the
  load ends them all, and none begins on a finished load.
- "Go back" ends the latest guess, and restores exactly what it remembered. "Keep it" ends the latest
  guess, and leaves the rack as it is.
- A wheel or a cross is *tentative* if it wasn't in its space when the earliest open guess began,
  even if a hint filled it in. A space's spoken name says so, and gives its visible notes.

### Undo and the keys

- Each change of the rack or the notes, and each guess button, is one step of Undo. Switching the
  pencil isn't.
- "Empty the rack" clears the notes and guesses too, and doesn't ask. Undo brings them all back, but
  not after a reload, a change of run or another tab's move on that run.
- After a drag, the digits, X, Backspace, Delete, the arrows, R and C work from the space where the
  wheel was dropped, with the pencil on or off. If it was dragged out of the rack, they work from the
  space that it left. A drop doesn't scroll the page.

### Where a line balances now

- The seesaw has a sentence such as "Balances now at 4.00, which is 0.40 left of its mark." It gives
  the selected line's center of mass, and the gap from there to the mark. A row is "left of" or
  "right of" its mark, and a column is "above" or "below".
- Each figure is rounded from its own exact value to two decimal places, with halves rounded up and
  trailing zeros kept. Tags, distances and pulls are fractions, and hints don't have the sentence.
- Only a line that balances exactly is "on its mark". A miss of less than 0.005 keeps its side, as in
  "less than 0.01 left of its mark". A line with no wheel reads "Nothing on it to balance yet."

### Hints

- No hint appears unless you've just asked for it. None fills in anything that the run's solution
  doesn't have, and hints alone can finish every run. They ignore notes and guesses.
- A hint points out a wrong wheel or cross, if there is one. Otherwise it names a line whose mark is
  on an end space and that has another space open, taking rows before columns and then the lowest
  number. "Fill it in" crosses out those other spaces, and places no wheel. Where there's no such
  line, the hint compares the ways to finish one.
- A hint describes the wheels and crosses as they were when you asked, and stays up while you add to
  them. If you've made a mistake since, "Fill it in" points that out instead.
- It goes when it's carried out or put away, when one of those wheels or crosses changes, or when the
  run is finished or left. Then it stays gone, and "Hint" starts afresh, with its nudge.

### What's kept

- The browser keeps each run's rack, notes and guesses in a *logbook*, and they reach other tabs. A
  run that has any of them is *begun*. A logbook from before there were notes and guesses opens as it
  was, with none.
- Only the latest extra run is kept. You're asked before a new one replaces one that's *under way*,
  which means begun and not finished, even if you began it in another tab while the new one was being
  made. "Keep my run" leaves it whole, and opens no new one. After "Replace it", that press asks
  again only if a different run would now be lost.
- A tab that's still on a replaced run keeps its rack and its Undo, and can go on. But it isn't
  warned, and has no way back once it leaves. A reload counts as leaving, unless that tab has made a
  move since any other last made one or opened a run.

### What's in view

- Each line's number and tag are in line with it, and each mark can be read whole, clear of the
  others. That goes for any window from 195 px wide, or from 320 px with a font of up to 24 px.
- The rack never shrinks below what its marks need, so the page may scroll sideways. A 6 × 6 needs
  260 px, or 390 px with a 24 px font.
- A column's triangle lies wholly within that column, points at its exact mark, and hides no wheel's
  number.
- On a phone of 390 × 800 or 844 × 390, the rack, its tags, the dock, "Pencil" and the three guess
  buttons are in view together. Ten notes in one space can be read, clear of the triangles, and where
  the line balances now can be read whole by scrolling down.
- Upright, that phone also shows the *readout*, which has the selected line's name, two pulls and
  verdict. On its side, the spaces, the tags and the dock are large enough for a finger.

## Limits

- At 568 × 320, and at 260 px wide or less, the readout's second pull can run off its card. At
  195 px, the timetable's names are cut.
- On a few extra runs, a column's triangle covers much of a row's.
- Scrolling during a mouse drag leaves the outline behind, and the wheel lands under the pointer.
- The X and P keys need a Latin keyboard.
- Undo goes back 1,000 steps at most.
- A browser has no lock on its storage, so of two tabs that save within a few milliseconds, one can
  lose its change.
- Stet's pages are experimental, and this one has been tried only in Chromium.

## What's proved

The proofs are about the rules, and not about the page that calls them. These are the main ones, and
the claims in site/src/rules have the details.

**The brief's three rules**

1. A rack never holds a wheel twice, or one that isn't listed, and the dock has just the rest. A rack
   is finished exactly when every listed wheel is in it and every line balances.
2. A line is called balanced exactly when it has some weight and its center of mass equals its mark.
   A row is read from the left and a column from the top, each against its own mark.
3. A line is called impossible exactly when no placement of the remaining wheels balances it, and is
   said to need a crossed space only when that's so. If the player's wheels are all where some
   solution has them, no line is called impossible.

**Moves, notes and guesses**

- A move sets the chosen space, and changes no other but the one that its wheel came from, which gets
  any wheel that was in the way. The rack always has its run's plan.
- Noting and rubbing out change just the notes that they should, and a space's notes are visible
  exactly while it's open. No move or hint changes a note, and no note or guess changes a hint.
- The rules on beginning and ending guesses, and on what's tentative, hold as they're given above.

**The seesaw**

- Each wheel's side and distance, and each side's total, are exact. The line is level when the totals
  are equal, and otherwise tips toward the larger by at least three tenths of a full tilt.
- The sentence on where it balances now has the figures, the side and the words that its rules give.

**Runs and hints**

- Every run can be solved, and one that the hints' reasoning can finish has exactly one solution. An
  extra run is put through that reasoning whenever it's made or read back, and isn't opened if it
  fails.
- In a run with one solution, a wheel or a cross is called a mistake only if the solution doesn't
  have it. A rack with a mistake gets a hint that names one, and taking it out changes only its space.
- Any other hint settles at least one open space, and agrees with every solution that fits the rack.
  Marks on end spaces come first, rows before columns. Each way that a hint lists balances its line,
  and the solution's way is listed, and never ruled out.
- Such a hint is filled in exactly when the rack has no mistake. Then all of it is, nothing that the
  player put down moves, and nothing wrong is added.

**The logbook**

- A saved rack, its notes and its guesses come back as they were, though turning them into text and
  back is only tested. Saving leaves other runs' work and the choice of extra run alone. It marks a
  run delivered only if its load is finished, and takes no such mark away.
- Replacing the extra run erases no work but the last extra run's, and never a timetabled one's. If
  that run is under way in the logbook at that moment, the player has said yes to a question that
  came up while it was kept.
- A damaged rack that can still be read loses only a wheel that isn't listed, or a wheel's earlier
  copies. One of the wrong size comes back empty.

## What's only tested

- **The page.** That each button, key and drag reaches the right rule, that the page shows and saves
  the answer, and that no rule hangs or crashes are only tested. So are the pencil's switch, the
  picked wheel, struck notes, Undo, Redo, "Empty the rack" and all that's in view.
- **The runs.** Tests reason out all twelve, and a count by trial finds one solution for each, and
  for nine generated ones. That a new extra run is always found is only tested.
- **Hints.** Tests check their words, what a way is said to spoil, and when a hint is up. They check
  that hints never run out, and list no way twice or with a wheel that isn't on the dock.
- **The logbook.** Tests cover older logbooks, two tabs, full storage, and that no two timetabled
  runs share a name. They alone check whether an extra run is under way, that "Keep my run" means no,
  and that the question isn't asked needlessly.
- **Every event of every page test** is followed by a check that no spent hint is kept, that the tram
  carries only a finished load, and that the selection, cursor and picked wheel fit the current run.

## The code

    stet run --watch    # serves the page, and rebuilds it as you edit
    stet test --scripts # some page tests and the script need Chromium
    stet prove
    stet release        # writes the site to site/dist

| In site/src | What it has |
|-|-|
| rules/balance, verdict, rack, plan | The brief's three rules. `Plan.is_met_by` says what a solution is |
| rules/attempt | A run with its rack, notes and guesses, and what counts as begun |
| rules/leverage, center | The seesaw's working, and its sentence |
| rules/ways, hints, generator | The reasoning behind hints and new puzzles |
| rules/timetable | The twelve runs, and the check that an extra one has to pass |
| rules/logbook, notation | What's kept between visits, and its text |
| rules/proofs/ | Lemmas that the rules' claims need |
| game | The run that's being played, its steps of Undo, the picked wheel and saving |
| carrying, keys, conductor, journey | A drag, the keyboard, a hint and the ride |
| extra_run | Replacing the extra run, from the question to the last look |
| app, views/ | The markup, with each file's styles beside it |
| ../layouts.css | The five layouts, and how the rack gets its size |

| Tests | What they have |
|-|-|
| rules/*.tests | Tests of the rules. brute_force is a slow count by trial, to check them against |
| player.tests, boxes.tests | The page tests' helpers. Every tab is opened by `open_page` |
| model.tests | A plain model of the game. model_steps draws random steps, and model_play takes them in both the page and the model |
| hint_model.tests | A plain model of when a hint is up, with random play in two tabs |
| layout.tests, edges.tests | Measurements of what's in view. test/enlarged_text.mjs tries larger fonts |
| The other .tests files | Page tests, with one subject to a file |

Keep the spec functions and the plain models apart from the code that they check.

The page uses Stet's look, icons, dialog, tooltips, shortcuts and extra/undo. Of extra/sortable it
uses only `dragging`, since its lists reorder rows, and a rack has fixed spaces. The keys that act on
one space are handled by that space and not by shortcuts, since they apply only while it has the focus.
