.page {
  display: grid;
  grid-template: auto 1fr / minmax(0, 1fr);
  min-height: 100dvh;
  overflow: clip;
  isolation: isolate;
}

main {
  display: grid;
  grid-template-columns: minmax(0, max(var(--rack-size) + 12rem, 36rem)) 27rem;
  place-content: center;
  align-items: start;
  gap: 1rem 2rem;
  padding: 0 1.5rem 1rem;
}

.station { display: grid; grid-template-columns: 100%; justify-items: center; gap: 1rem; user-select: none; }
aside { display: grid; grid-template-columns: 100%; gap: 0.75rem; padding-top: 1.5rem; }

@media (width < 62rem) {
  main { grid-template-columns: minmax(0, 36rem); align-content: start; padding-inline: 0.5rem; }
  .station { gap: 0.6rem; }
  aside { padding-top: 0; }
}
