# Cheese on the Valley Tram

A logic puzzle. The tram down from the dairy carries a square rack, and its loading plan marks the
exact point where each row and column has to balance. Place every wheel of cheese to meet the plan,
and the load glides down to the village.

- Drag a wheel into the rack, or press it and then a space. Press an open space to cross it out.
- Press the tag at the end of a line to see it tip, with each weight times its distance worked out.
- **Hint** names a line to look at, and then shows the reasoning. The **?** has the rules and the keys.
- The timetable has twelve runs, from 3 × 3 to 6 × 6, and makes extra ones on demand. Your racks are
  kept in the browser, but only the latest extra run is.

It's written in Stet, whose pages are experimental. It has been tried only in Chromium.

    stet run --watch    # serves the page, and needs Node 22.15 or later
    stet test           # some page tests need Chromium
    stet prove
    stet release        # writes the site to site/dist

## The rules

1. **Every listed wheel is used once.** No two wheels of a load weigh the same.
2. **Balance is exact.** The spaces of a line stand at 1, 2, 3 and so on, and the line balances when
   its center of mass equals its mark, as a fraction. An empty line doesn't balance.
3. **A line is called impossible only when no placement of the remaining wheels could bring it to
   its mark.** The remaining wheels are those on the dock.

The brief leaves the part that crosses play open. Here they're the player's notes: a load is finished
without them, and a wheel can go over one. So a line that could balance only by using a crossed space
is told so, and isn't called impossible. Each line is judged alone, so one that "could still balance",
or already does, may yet be wrong for the rack as a whole.

## What's proved

These hold for every call that returns.

- A rack never holds a wheel twice, or one that isn't listed. The dock has just the listed wheels
  that aren't in the rack.
- A move sets its space, unless its wheel isn't listed, and changes no other but the one that the
  wheel came from.
- A line is called balanced exactly when it has some weight and its center of mass equals its mark.
- A rack counts as finished exactly when every listed wheel is in it and every line balances.
- A line is called impossible exactly when no placement of the remaining wheels balances it. It's
  said to need a crossed space only when that's so.
- If a player's wheels are all where some solution has them, no line is called impossible, whatever
  is crossed out.

## What's only tested

- Which spaces and which mark belong to each row and column, since the claims share that code.
- That a puzzle has one solution, and can be reasoned out. A separate count by trial checks all
  twelve runs and nine generated ones. Each extra run is checked as it's made, by the hints' own
  reasoning.
- The hints, the seesaw's working and tilt, and saving.
- All that the page draws and does. Page tests read back the marks, verdicts, sums, hints and ride,
  and try interrupted drags, the keys, two tabs, full storage and a phone's screen.

## The code

| In site/src | What it has |
|-|-|
| rules/ | Plain values and functions. balance, verdict and rack keep the rules and have the claims. ways, hints and generator reason about puzzles |
| game, carrying, keys, conductor, journey | The state: the rack, a drag, the keyboard, a hint and the ride |
| views/ | The markup, with each file's styles beside it |

The page uses Stet's look, icons, dialog, tooltips, shortcuts and extra/undo. Of extra/sortable it
uses only `dragging`, since its lists reorder rows, and a rack has fixed spaces. The keys that act on
one space are handled by that space and not by shortcuts, since they apply only while it has the focus.
