/* site/layouts.css has the layouts, and works out --rack-room and --station-width. */
.page {
  display: grid;
  grid-template: auto 1fr / minmax(0, 1fr);
  min-height: 100dvh;
  overflow: clip;
  isolation: isolate;
}

main {
  display: grid;
  grid-template-columns: minmax(0, var(--station-width)) 27rem;
  place-content: start center;
  align-items: start;
  gap: 1rem 2rem;

  /* The tram is centered by its own height, so that a long hint doesn't move it. 24rem is about
     what the header, the dock and the rest of the tram take. */
  padding: max(0.6rem, (100dvh - var(--rack-room) - 24rem) / 2) 1.5rem 1rem;
}

.station { display: grid; grid-template-columns: 100%; justify-items: center; gap: 1rem; user-select: none; }
aside { display: grid; grid-template-columns: 100%; gap: 0.75rem; padding-top: 0.25rem; }

/* Wide: the seesaw is in view with the rack. */
@media (width >= 62rem) and (height >= 31rem) {
  aside :global(.readout) { display: none; }
}

/* All but wide: the dock and the cards are in one column. */
@media (width < 62rem), (height < 31rem) {
  main { grid-template-columns: minmax(0, 36rem); gap: 0.4rem; padding: 0.3rem 0.5rem 1rem; }
  .station { gap: 0.4rem; }
  aside { gap: 0.4rem; padding-top: 0; }

  /* The cows would stand among the wheels on the dock. */
  .scene :global(.cow) { display: none; }

  /* The readout is next to the dock. A hint comes straight after its button, and stays near the rack. */
  aside :global(.readout), aside :global(.tools), aside :global(.advice:has(button)) { order: -1; }
}

/* Narrow: a tram that's too wide takes the margins first, and then widens the page. */
@media (width < 18.5rem) {
  .page:has(.station) { min-width: min-content; grid-template-columns: 100%; }
  main { grid-template-columns: 100%; }
  .station :global(.tram) { margin-inline: -0.5rem; }
  aside { contain: inline-size; }
}

/* Sideways: the tram stays put, and all the rest scrolls beside it. */
@media (width >= 34rem) and (height < 31rem) {
  .page { padding-inline: 0.5rem; }

  .page:has(.station) {
    grid-template: auto auto 1fr / auto minmax(0, 36rem);
    justify-content: center;
    gap: 0.4rem 0.6rem;
  }

  main, .station { display: contents; }

  /* A tram that's taller than the window scrolls until its foot shows. */
  .station :global(.tram) {
    position: sticky;
    top: min(0px, var(--rack-room) - var(--rack-size));
    grid-area: 1 / 1 / -1;
    align-self: start;
  }

  aside { align-self: start; padding-bottom: 0.5rem; }
}
