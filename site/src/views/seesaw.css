header { display: flex; align-items: center; justify-content: space-between; gap: 0.5rem; min-height: 2.2rem; }
h2 { margin: 0; color: var(--mark-on-paper); font-size: 1.35rem; }
.aim { color: var(--foreground); font: 500 1rem var(--font-sans); }
.so-far { font-size: 0.85rem; white-space: nowrap; }

.scales { display: block; width: 100%; overflow: visible; }
.ground { fill: #8fb56a; }
.pivot { fill: var(--mark-on-paper); stroke: var(--mark-on-paper); stroke-width: 4; stroke-linejoin: round; }

.plank {
  transition: rotate 0.7s var(--swing);
  animation: tip 0.7s var(--swing);
}

.plank > rect { fill: var(--wood-dark); }
text { fill: var(--cream); font: 700 15px var(--font-sans); text-anchor: middle; }

.distances {
  display: grid;
  grid-auto-flow: column;
  grid-auto-columns: 1fr;
  place-items: center;
  height: 2.4rem;
  margin: 0.2rem 0 0;
  padding: 0;
  font-size: 1.2rem;
  list-style: none;
}

.distances li { margin: 0; }
.caption { margin: 0; font-size: 0.75rem; text-align: center; }

.working { display: grid; grid-template-columns: 1fr 1fr; gap: 0.5rem; margin-block: 0.6rem; }

.pulls, .pull {
  padding: 0.35rem 0.6rem;
  border-radius: 0.6rem;
  background: light-dark(#f6eedb, #34313a);
  text-align: center;
}

.pulls small, .pull small { font-size: 0.7rem; letter-spacing: 0.07em; text-transform: uppercase; }
.is-lower { box-shadow: inset 0 -3px var(--mark-on-paper); }
.sum { margin: 0; font-size: 1.1rem; line-height: 2.1rem; }
.sum span { white-space: nowrap; }

.balances-now { margin: 0; font-size: 0.92rem; line-height: 1.35; }

.verdict { display: flex; align-items: center; gap: 0.5rem; min-height: 2.7rem; margin: 0; font-size: 0.92rem; line-height: 1.35; }
.verdict :global(svg) { flex: none; }
.verdict:not(.is-possible) { font-weight: 600; }
.is-balanced { color: light-dark(var(--level), #8bd6a0); }
.is-blocked { color: light-dark(#8f5600, #f0bd6b); }
.is-impossible { color: light-dark(#a3261b, #ff9f94); }

/* It has the same height for any line, so that the tools below it stay where they are. */
.readout { display: grid; grid-template-columns: 1fr auto auto; align-items: center; gap: 0.3rem; padding: 0.4rem 0.4rem 0.4rem 0.75rem; }
.readout h2 { font-size: 1.15rem; line-height: 1.1; }
.readout .verdict { gap: 0.3rem; min-height: 0; font-size: 0.85rem; line-height: 1; }
.pull { display: flex; align-items: center; gap: 0.3rem; height: 3rem; margin: 0; padding: 0 0.4rem; }
.pull small { width: min-content; line-height: 1.2; letter-spacing: 0; }
.pull strong { min-width: 1.4em; font-size: 1.2rem; }
