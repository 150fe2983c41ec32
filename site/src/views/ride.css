.ride { display: grid; place-content: end center; padding: 1rem 1rem 3dvh; }
.scene { animation: appear 0.6s; }

.cable, .pylon path { fill: none; stroke: var(--iron); stroke-width: 4; stroke-linejoin: round; }
.pylon .bracing { stroke-width: 2; }
.pylon circle { fill: var(--tram-red); stroke: var(--iron); stroke-width: 4; }
.trestle { fill: none; stroke: var(--wood-dark); stroke-width: 8; stroke-linecap: round; }
.platform { fill: var(--wood); }
.roof { fill: #f1ece0; }
.body { fill: var(--tram-red); }
.glass { fill: var(--cream); }
text { fill: var(--cream); font: 700 17px var(--font-heading); letter-spacing: 4px; text-anchor: middle; }

.skip { background: light-dark(#fffcf3, #26242b); }

.arrival { display: grid; gap: 0.3rem; padding-inline: 1.75rem; text-align: center; animation: appear 0.5s; }
.arrival h2 { margin: 0; font-size: 1.9rem; }
.arrival p { margin: 0; }
.arrival .row { justify-content: center; margin-top: 0.4rem; }

@keyframes appear {
  from { opacity: 0; }
}
