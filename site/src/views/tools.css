.tools { display: flex; flex-wrap: wrap; align-items: center; padding: 0.4rem; }

/* A touch screen's buttons are larger, and would take a second row. */
@media (width < 62rem) and (pointer: coarse) {
  .tools { gap: 0; }
  button:not(.icon) { padding-inline: 0.5rem; }
}
