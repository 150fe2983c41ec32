.page {
  display: grid;
  grid-template: auto 1fr / minmax(0, 1fr);
  min-height: 100dvh;
  overflow: clip;
  isolation: isolate;
}

header { display: flex; align-items: center; gap: 0.5rem; padding: 0.7rem 1.5rem 0; }
h1 { margin: 0 auto 0 0; color: light-dark(#1d3a52, var(--cream)); font-size: clamp(1.05rem, 4vw, 1.75rem); line-height: 1.1; }

main {
  display: grid;
  grid-template-columns: minmax(0, max(var(--rack-size) + 12rem, 36rem)) 27rem;
  place-content: center;
  align-items: start;
  gap: 1rem 2rem;
  padding: 0 1.5rem 1rem;
}

.station { display: grid; grid-template-columns: 100%; justify-items: center; gap: 1rem; user-select: none; }
aside { display: grid; grid-template-columns: 100%; gap: 0.75rem; padding-top: 1.5rem; }

@media (width < 62rem) {
  header { padding-inline: 0.75rem; }
  main { grid-template-columns: minmax(0, 36rem); align-content: start; padding-inline: 0.5rem; }
  .station { gap: 0.6rem; }
  aside { padding-top: 0; }
}
