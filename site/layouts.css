/*
The page has five layouts, and the window's size picks one. A rem is 16 px with the usual font, and
grows with the browser's font.

  Layout    Width             Height         What it's like
  wide      from 62rem        from 31rem     The cards are beside the tram, and there's no readout.
  stacked   34rem to 62rem    from 31rem     The cards are under the dock, with the readout first.
  phone     18.5rem to 34rem  any            It's stacked, and the tram and the dock are compact.
  narrow    under 18.5rem     any            It's a phone with thinner sides, and may scroll sideways.
  sideways  from 34rem        under 31rem    The tram stays put, and all the rest scrolls beside it.

So with the usual font, the layout changes at widths of 296, 544 and 992 px, and a height of 496 px.

A media query can't read a variable, so each view's own sheet spells out one of these, under a
comment with its name. src/layout.tests checks that they do.

  Wide:         (width >= 62rem) and (height >= 31rem)
  All but wide: (width < 62rem), (height < 31rem)
  Compact:      (width < 34rem), (height < 31rem)
  Narrow:       (width < 18.5rem)
  Sideways:     (width >= 34rem) and (height < 31rem)
  Under 62rem:  (width < 62rem)

Compact is phone, narrow and sideways. The last is for rows of buttons, which go by width alone.

The rack is square, and gets its size in three steps:
1. Each layout says what its other parts leave of the window's height, and of its width.
2. --rack-room is the lesser of those.
3. --rack-size is that room, unless the marks need more. The page then scrolls.
*/

:root {
  /*
  25rem is for the header (3.3), the tram above and below the rack (12.2), the dock (5.3), and the
  gaps. A short window scrolls rather than have a rack under 17rem, and 36rem is large enough.
  */
  --height-left: clamp(17rem, 100dvh - 25rem, 36rem);

  /* 6.5rem is for a compact tram's sides (5.5) and the page's margins (1). */
  --width-left: calc(100vw - 6.5rem);
  --rack-room: min(var(--height-left), var(--width-left));

  /* The most that the tram's column and the dock take: the rack and 6rem a side, or 36rem. */
  --station-width: max(var(--rack-room) + 12rem, 36rem);
}

/* Wide: 40rem is for the cards (27), the tram's sides (6.8), and the gaps and margins. */
@media (width >= 62rem) and (height >= 31rem) {
  :root { --width-left: calc(100vw - 40rem); }
}

/* Narrow: 5.2rem is for the tram's thinner sides (4.2) and the page's margins (1). */
@media (width < 18.5rem) {
  :root { --width-left: calc(100vw - 5.2rem); }
}

/* Sideways: the tram has the window's whole height. */
@media (width >= 34rem) and (height < 31rem) {
  :root {
    /* 7rem is for the columns' numbers and tags, the plate, and the cabin around them. */
    --height-left: calc(100dvh - 7rem);

    /* 22rem is for the dock and the cards (14.7), the tram's sides (5.7), and the gap and margins. */
    --width-left: calc(100vw - 22rem);
  }
}

/* The tram sets --side, which is how many spaces a line has. */
.tram {
  /* It's the least that has room for a mark, so no line is ever narrower than its tag. */
  --least-space: 2rem;
  --rack-size: max(var(--rack-room), var(--side) * var(--least-space));
}
