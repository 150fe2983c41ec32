.rack {
  position: relative;
  display: grid;
  grid-template: repeat(var(--side), 1fr) / repeat(var(--side), 1fr);
  width: var(--rack-size);
  height: var(--rack-size);
}

svg { position: absolute; inset: 0; width: 100%; height: 100%; overflow: visible; }

.space {
  position: relative;
  width: 100%;
  height: 100%;
  min-height: 0;
  padding: 0;
  border-radius: 12%;
  background: none;
  cursor: pointer;
  touch-action: manipulation;
}

/* The notes keep right of a column's triangle, below the last row's, and above their own shelf. */
.note {
  position: absolute;
  top: calc(6.5% + (var(--row) - 1) * 25%);
  left: calc(22% + (var(--column) - 1) * 19.25%);
  display: grid;
  place-content: center;
  width: 19%;
  height: 24.5%;
  color: #26303d;
  font: 600 min(var(--rack-size) / var(--side) / 4, 1.4rem) / 1 var(--font-sans);
  pointer-events: none;

  /* A line that tips may pass behind a note, and mustn't seem to strike it through. */
  text-shadow: 0 0 2px var(--cream), 0 0 2px var(--cream), 0 0 2px var(--cream);
}

.two-digits { width: 45%; }
.is-struck { color: #6b5a48; font-weight: 400; text-decoration: line-through var(--row-mark); }
.has-pencil { border-radius: 0.3rem; outline: 2px solid #26303d; outline-offset: 1px; }
.has-wheel { cursor: grab; touch-action: none; }
.is-held, .is-target { box-shadow: inset 0 0 0 3px var(--ink); }
.space:focus-visible { outline: 3px solid var(--column-mark); outline-offset: -3px; }

@media (hover: hover) {
  .space:hover { background: #7d523014; }
  .is-holding .space:hover { box-shadow: inset 0 0 0 3px var(--wood); }
}
