/* site/layouts.css has the layouts, and works out --rack-size. */
.tram { display: grid; justify-items: center; }

.hanger { height: 4rem; overflow: visible; pointer-events: none; z-index: -1; }
.cable { stroke: var(--iron); stroke-width: 4; }
.arm { fill: none; stroke: var(--iron); stroke-width: 8; stroke-linejoin: round; }
.pulley { fill: #d9dee3; stroke: var(--iron); stroke-width: 4; }
.carriage { fill: var(--iron); }

.roof {
  width: 92%;
  height: 0.9rem;
  border-radius: 2rem 2rem 0 0;
  background: linear-gradient(#fff, #ddd6c6);
}

.cabin {
  padding: 0.6rem 0.6rem 0;
  border-radius: 1.2rem 1.2rem 2.2rem 2.2rem;
  background: linear-gradient(var(--tram-red) 90%, var(--tram-shade));
  box-shadow: 0 1rem 2rem #12283a44;
}

.hold {
  display: grid;
  grid-template:
    ".    top    ." 1.5rem
    "left rack   right" var(--rack-size)
    ".    bottom ." auto / 1.5rem var(--rack-size) auto;
  padding: 0 0.5rem 0.5rem 0;
  border-radius: 0.8rem;
  background: var(--cream);
  box-shadow: inset 0 2px 6px #3a261655;
  color: var(--ink);
}

.hold :global(#rack) { grid-area: rack; }

/* An edge is divided just as the rack is, whatever is in it. */
.positions, .tags { display: grid; grid-auto-rows: minmax(0, 1fr); grid-auto-columns: minmax(0, 1fr); place-items: center; }
.positions { font-size: 0.85rem; font-weight: 700; }

/* A column's mark is read against the rows' numbers, so those have the columns' color. */
.row-positions { grid-area: left; color: var(--column-mark); }
.column-positions { grid-area: top; grid-auto-flow: column; color: var(--row-mark); }
.row-tags { grid-area: right; width: 3.6rem; padding-left: 0.4rem; }
.column-tags { grid-area: bottom; grid-auto-flow: column; padding-top: 0.5rem; }

.tag {
  position: relative;
  display: grid;
  place-content: center;
  width: min(3.2rem, 100% - 2px);
  height: 2.5rem;
  min-height: 0;
  max-height: 100%;
  padding: 0;
  border: 2px solid color-mix(in srgb, var(--mark) 45%, #fff);
  border-radius: 0.55rem;
  background: #fff;
  color: var(--mark);
  font-size: 1.2rem;
  font-weight: 700;
  cursor: pointer;
}

.tag:hover { border-color: var(--mark); }
.tag[aria-pressed="true"] { border-color: var(--mark); background: var(--mark); color: #fff; }

.seal {
  position: absolute;
  z-index: 1;
  display: grid;
  place-content: center;
  width: 1.25rem;
  height: 1.25rem;
  border: 2px solid var(--cream);
  border-radius: 50%;
  color: #fff;
}

.row-tags .seal { top: calc(50% - 0.625rem); right: -0.85rem; }
.column-tags .seal { left: calc(50% - 0.625rem); top: calc(50% + 1em); }
.seal :global(svg) { width: 0.75rem; height: 0.75rem; stroke-width: 3.5; }
.is-balanced .seal { background: var(--level); }
.is-blocked .seal { background: #b86e00; }
.is-impossible .seal { background: #2b1a12; }
.tag.is-impossible { border: 2px dashed #2b1a12; rotate: -7deg; }

.plate {
  margin: 0;
  padding: 0.3rem;
  color: var(--cream);
  font: 700 0.95rem var(--font-heading);
  letter-spacing: 0.08em;
  text-align: center;
}

/* Compact: the tram gives its height and width to the rack. */
@media (width < 34rem), (height < 31rem) {
  .hanger { height: 1.8rem; }
  .roof { height: 0.6rem; }
  .cabin { padding: 0.35rem 0.35rem 0; }
  .hold { grid-template-columns: 1.2rem var(--rack-size) auto; }
  .row-tags { width: 3.1rem; }
  .tag { font-size: 1rem; height: 2.25rem; }

  /* This keeps the mark from under the seal. */
  .row-tags .tag { padding-right: 0.3rem; }
}

/* Narrow: the sides give up what they can, so that six columns fit a window of 260 px. */
@media (width < 18.5rem) {
  .cabin { padding-inline: 0.2rem; }
  .hold { grid-template-columns: 0.8rem var(--rack-size) auto; padding-right: 0.6rem; }
  .row-tags { width: 2.4rem; padding-left: 0.05rem; }
  .row-tags .tag { width: 100%; padding-right: 0.55rem; }
}

/* Sideways: the height goes to the spaces and the tags. */
@media (width >= 34rem) and (height < 31rem) {
  .tram { padding-top: 0.2rem; }
  .hanger, .roof { display: none; }
  .cabin { border-radius: 1.2rem; }
  .hold { grid-template-rows: 1.2rem var(--rack-size) auto; }
  .row-tags { width: 3.3rem; }
  .column-tags { padding-top: 0.3rem; }
  .tag { height: clamp(var(--least-space), var(--rack-size) / 6 - 2px, 2.75rem); }
  .plate { padding: 0.55rem 0 0.15rem; font-size: 0.8rem; line-height: 1; }
}
