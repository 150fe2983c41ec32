# Cheese on the Valley Tram

A logic puzzle. The tram down from the dairy carries a square rack, and its loading plan marks the
exact point where each row and column has to balance. Place every wheel of cheese to meet the plan,
and the load glides down to the village.

- Drag a wheel into the rack, or press it and then a space. Press an open space to cross it out.
- Press the tag at the end of a line to see it tip, with each weight times its distance worked out,
  and to read where it balances now.
- **Pencil** notes the weights that a space might have. **Try a guess** marks a point to go back to.
- **Hint** names a line to look at, and then shows the reasoning. The **?** has the rules and the keys.
- The timetable has twelve runs, from 3 × 3 to 6 × 6, and makes extra ones on demand. Your racks are
  kept in the browser.

It's written in Stet, whose pages are experimental. It has been tried only in Chromium.

    stet run --watch    # serves the page, and needs Node 22.15 or later
    stet test --scripts # some page tests and the script need Chromium
    stet prove
    stet release        # writes the site to site/dist

## The rules

1. **Every listed wheel is used once.** No two wheels of a load weigh the same.
2. **Balance is exact.** The spaces of a line stand at 1, 2, 3 and so on, and the line balances when
   its center of mass equals its mark, as a fraction. An empty line doesn't balance.
3. **A line is called impossible only when no placement of the remaining wheels could bring it to
   its mark.** The remaining wheels are those on the dock.

Each line is judged alone, so one that "could still balance", or already does, may yet be wrong for
the rack as a whole.

**Crosses never count toward "impossible".** A load is finished without them, and a wheel can go
over one. A line that could balance only by using a crossed space is told so. Hints do read them:
they point out a wrong one, and build on the rest.

**Only the latest extra run is kept.** You're asked before a new one replaces one that you've begun
and haven't finished, even if you began it in another tab while the new one was being made. "Keep my
run" leaves it whole, and opens no new one. After "Replace it", that press asks again only if a
different run would now be lost.

A tab that's still on a replaced run keeps its rack and its Undo, and can go on. But it isn't warned,
and has no way back once it leaves. A reload counts as leaving, unless that tab has made a move since
any other last made one or opened a run.

**"Empty the rack" doesn't ask.** It clears notes and guesses too. Undo brings them all back, but not
after a reload, a change of run or another tab's move on that run.

**After a wheel is dropped on a space, the keys work from that space.** That's the digits, X,
Backspace, Delete, the arrows, R and C, with the pencil on or off. If it's dragged out of the rack,
they work from the space that it left. A drop doesn't scroll the page.

**Where the line balances now**

- The seesaw's card has a sentence for the selected line as it stands, such as "Balances now at 4.00,
  which is 0.40 left of its mark." It gives the center of mass of the wheels in the line, and the gap
  from there to the mark. A row is "left of" or "right of" its mark, and a column "above" or "below".
- Each figure is rounded from its own exact value to two decimal places, with halves rounded up and
  trailing zeros kept. Tags, distances and pulls are fractions, and hints don't have the sentence.
- A line with no wheel reads "Nothing on it to balance yet."
- Only a line that balances exactly reads "Balances now at 4.40, on its mark." By rule 2, a miss of
  less than 0.005 is still a miss, and keeps its side: "which is less than 0.01 left of its mark."
- Crosses, notes and whether a wheel is tentative never change the sentence.

**Pencil notes**

- "Pencil", or P, switches the pencil. It's off after a reload or a change of run. Switching it isn't
  a step of Undo, and doesn't put a picked wheel down.
- While it's on, putting a wheel in a space moves no wheel. It notes that weight, or rubs that note
  out. Only an open space takes a note, and only of a listed weight. Crossing out and taking back
  work as ever.
- A picked wheel stays picked while you note, by press, drag or key. Press it again to put it down.
- Backspace or Delete on an open space rubs out its notes, with the pencil on or off. With it on, a
  picked wheel stays picked, even if there were none to rub out.
- A wheel or a cross hides its space's notes, and doesn't erase them. A note is struck through while
  its wheel is in the rack.
- A space with notes is still open. The ride shows no notes, and changing them on a finished load
  doesn't send the tram off again.

**Guesses**

- "Try a guess" remembers the wheels, crosses and notes. Guesses go three deep at most, and none
  begins on a finished load. Finishing the load ends them all.
- "Go back" ends the latest guess, and restores exactly what it remembered, whatever you've done
  since. "Keep it" ends the latest guess, and leaves the rack as it is.
- A wheel or a cross is tentative if it wasn't in its space when the earliest open guess began. That
  includes what a hint fills in.

**Notes and guesses with the rest of the game**

- Notes, and whether anything is tentative, never change a verdict, a pull, a hint's reasoning or
  whether the load is finished.
- Each change of notes, and each guess button, is one step of Undo.
- They're kept with each run's rack, and reach other tabs as moves do. A run that has any counts as
  begun. What was saved before there were any opens as it was, with none.
- A space's spoken name gives its visible notes, and says if its wheel or cross is tentative.

**Hints**

- No hint appears unless you've just asked for help. None fills in anything that the run's solution
  doesn't have, and hints alone can finish every run.
- A hint points out a mistake, if there is one. Otherwise it names a line whose mark is on its first
  or last space and that has another space open, taking rows before columns and then the lowest
  number. "Fill it in" crosses out those other spaces, and places no wheel. Where there's no such
  line, it compares the ways to finish one.
- A hint describes the rack as it was when it was asked for, and stays up while you add to that rack.
  If you've made a mistake since, "Fill it in" points that out instead.
- It goes when it's carried out or put away, when something that was in that rack changes, or when
  the run is finished or left. Then it stays gone, and Hint starts afresh, with the nudge. Notes and
  guesses aren't part of that rack, so "Go back" puts it away only by changing a wheel or a cross.

**What's in view**

- Each row's number and tag are level with that row, and each column's are in line with that column.
  Each mark can be read whole, clear of the others. That goes for any window from 195 px wide with
  the usual font, and from 320 px with a font of up to 24 px.
- The rack never shrinks below what its marks need. Where the tram is then wider than the window, the
  page scrolls sideways. A 6 × 6 needs 260 px, or 390 px with a 24 px font.
- A column's triangle lies wholly within that column, points at its exact mark, and hides no wheel's
  number.
- On a phone of 390 × 800, the selected line's name, two pulls and verdict are in view with the rack
  and the dock. On its side, at 844 × 390, the rack, its tags and the dock are in view together, and
  large enough for a finger. The rest may need scrolling.
- At both sizes, "Pencil" and the three guess buttons are in view too, and ten notes in one space can
  be read, clear of the triangles. Where the line balances now can be read whole by scrolling down.

## What's proved

The proofs are about the rules, and not the page. That each button, key and drag reaches the right
rule, for the right space or line, is only tested. So is that the page shows and saves the answer,
and that no rule hangs or crashes.

**The rack**

- A rack never holds a wheel twice, or one that isn't listed. The dock has just the listed wheels
  that aren't in the rack.
- A move sets the chosen space, and changes no other but the one that its wheel came from. A wheel
  that's moved within the rack trades places with any wheel in its way, or else leaves its old space
  open. A wheel that isn't listed changes nothing.
- Taking the crosses off for the ride moves no wheel.
- The player's rack always has its run's plan.

**Balance**

- A line is called balanced exactly when it has some weight and its center of mass equals its mark.
  A row is read from the left and a column from the top, each against its own mark.
- A rack counts as finished exactly when every listed wheel is in it and every line balances.
- A line is called impossible exactly when no placement of the remaining wheels balances it. It's
  said to need a crossed space only when that's so.
- If a player's wheels are all where some solution has them, no line is called impossible, whatever
  is crossed out.
- The seesaw's working has each wheel on its own side of the mark, with its exact distance, and each
  side's exact total. The tilt is zero when the totals are equal. Otherwise it's toward the larger,
  by at least three tenths of a full tilt.
- The sentence on where a line balances now has the right center of mass, gap and side. Each figure
  is rounded to the nearest hundredth, with halves rounded up, but a miss of less than 0.005 reads
  "less than 0.01", and none reads "0.00". Crosses, notes and guesses never change the sentence.
- That sentence says "on its mark" exactly when the line balances, and "Nothing on it to balance yet"
  exactly when the line has no wheel.

**Runs and hints**

A hint either points out a mistake or makes a *deduction* about one line. A *way* is one choice of
wheels and crosses that finishes a line.

- Every run can be solved.
- A run that the hints' reasoning can finish has exactly one solution. Each extra run is put through
  that reasoning whenever it's made or read back, and isn't opened if it fails. That the twelve
  timetabled runs pass is only tested.
- A deduction settles at least one open space, and agrees with every solution that fits the rack.
- A deduction that compares ways includes the solution's way, and what the line then weighs. It never
  rules that way out, and each way that it lists balances.
- On an unfinished rack with no mistake, a line with its mark on an end space and another space open
  is hinted at first, rows before columns. The hint crosses out just those other spaces. No hint says
  that a mark is on an end space when it isn't.
- In a run with one solution, a wheel or a cross is called a mistake only if the solution doesn't
  have it. Asking for a hint on a rack with a mistake names a mistake, and gives no deduction.
- A deduction is filled in exactly when the rack has no mistake. Then all of it is, nothing that the
  player put down moves, and nothing wrong is added. Taking a mistake out changes only its space.

**Notes and guesses**

- Noting a weight changes just that note, and does so exactly when the space is open and the weight
  is listed. Rubbing out takes all of one space's notes, and no other's. Neither changes the rack.
- No move or hint changes a note. A space's visible notes are all of its notes while it's open, and
  otherwise none.
- "Try a guess" remembers the rack and the notes, exactly when fewer than three guesses are open and
  the load isn't finished. Until it's finished, no move, note or hint ends a guess or changes what it
  remembers. A finished load has no open guess.
- "Go back" restores exactly what the latest guess remembered, and "Keep it" changes no wheel, cross
  or note. Each ends that guess and no other.
- The tentative spaces are just those with a wheel or a cross that the earliest open guess doesn't
  have there.
- The same rack gets the same hint, whatever is noted or guessed. Verdicts, pulls and finishing are
  worked out from the rack, which holds no notes or guesses.

**The logbook**

The logbook is what's kept between visits.

- Saving a run stores its rack, notes and guesses. It leaves other runs' work alone, and doesn't
  change which extra run is kept. That no two timetabled runs are saved under one name is only
  tested.
- Saving marks a run delivered only if its load is finished, and takes no such mark away.
- Replacing the extra run erases no rack, note or guess but the last extra run's, and never a
  timetabled one's.
- If the kept extra run is under way in the logbook at the moment when it's replaced, the player has
  said yes to a question that came up while that run was kept. Telling whether it's under way, that
  "Keep my run" means no, and that the question isn't asked needlessly are only tested. A browser has
  no lock on its storage, so of two tabs that save within a few milliseconds, one can lose its change.
- A saved rack comes back as it was, with its notes and guesses. Turning them into text and back is
  only tested.
- A damaged rack that can still be read loses only a wheel that isn't listed, or a wheel's earlier
  copies. One of the wrong size comes back empty.

## What's only tested

- That the twelve timetabled runs can be reasoned out, and so have one solution each. A test does all
  twelve, and a separate count by trial checks them and nine generated ones.
- That the hints never run out, that they list no way twice or with a wheel that isn't on the dock,
  and that a new extra run is always found.
- What a ruled-out way is said to spoil, the words for a line's weights, and that a hint stays up
  until it's carried out.
- That a hint appears only when it's asked for, and never comes back. That no spent one is kept is
  checked after every event of every page test, and one test plays at random around a hint, in two
  tabs.
- That the tram leaves only with a finished load, and that the selected line, the cursor and the held
  wheel belong to the current run. These are checked after every event of every page test.
- Keeping the logbook in the browser, and that one from before notes and guesses opens with none.
- The pencil's switch, which notes are struck through, and what Undo, Redo and "Empty the rack" do to
  notes and guesses.
- All that the page draws and does. Page tests read back the marks, verdicts, sums, hints and ride,
  and try interrupted drags, unsteady presses, the keys, two tabs, full storage and a phone's screen.
  Two play beside a plain model, through notes, guesses, undo, reloads and changes of run, and read
  where the selected line balances as they go. Two more use it to follow the picked wheel, and the
  keys after drags by mouse and finger. Others measure where the triangles and notes are, and what's
  in view on a phone, upright and on its side.
- That each number and tag is at its own line, and can be read. A page test measures them in windows
  from 195 px wide, and test/enlarged_text.mjs does so with fonts of 20 and 24 px.

## The code

| In site/src | What it has |
|-|-|
| rules/ | Plain values and functions, with their claims. balance, verdict and rack keep the rules, and `Plan.is_met_by` says what a solution is. attempt adds the notes and guesses. leverage and center have the seesaw's working and its sentence. ways, hints and generator reason about puzzles |
| rules/proofs/ | Lemmas that those claims need |
| game, carrying, keys, conductor, journey | The state: the rack, the pencil, a drag, the keyboard, a hint and the ride |
| views/ | The markup, with each file's styles beside it |

The page uses Stet's look, icons, dialog, tooltips, shortcuts and extra/undo. Of extra/sortable it
uses only `dragging`, since its lists reorder rows, and a rack has fixed spaces. The keys that act on
one space are handled by that space and not by shortcuts, since they apply only while it has the focus.
