.tools { display: flex; flex-wrap: wrap; align-items: center; padding: 0.4rem; }

.trials { display: flex; flex-basis: 100%; align-items: center; }
.pencil[aria-pressed="true"] { background: var(--foreground); color: var(--background); }

/* A touch screen's buttons are larger, and would take a second row. */
@media (width < 62rem) and (pointer: coarse) {
  .tools { gap: 0; }
  button:not(.icon) { padding-inline: 0.5rem; }
}
