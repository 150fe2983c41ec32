.tools { display: flex; flex-wrap: wrap; align-items: center; row-gap: 0.3rem; padding: 0.4rem; }

.trials { display: flex; flex-basis: 100%; flex-wrap: wrap; align-items: center; }
.trials button.ghost { flex: auto; gap: 0.25rem; padding-inline: 0.2rem; font-size: 0.875rem; }
.pencil[aria-pressed="true"] { background: var(--foreground); color: var(--background); }

/* It's the same size for any count, and has the dashes of what's tentative in the rack. */
.guesses {
  width: 4.2rem;
  margin: 0;
  padding-block: 0.1rem;
  border: 2px dashed transparent;
  border-radius: 0.5rem;
  color: var(--muted-foreground);
  font-size: 0.72rem;
  line-height: 1.15;
  text-align: center;
}

.has-any { border-color: currentColor; color: light-dark(var(--tentative), #cfaaf5); font-weight: 600; }

/* Under 62rem: a touch screen's buttons are larger, and would take another row. */
@media (width < 62rem) and (pointer: coarse) {
  .tools { gap: 0.1rem 0; }
  button:not(.icon) { padding-inline: 0.5rem; }
}
