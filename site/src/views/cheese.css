svg { display: block; width: 100%; height: auto; }

.rind-1 { --rind: #eddcae; }
.rind-2 { --rind: #f3c63f; }
.rind-3 { --rind: #ee9a35; }
.rind-4 { --rind: #d5503c; }
.rind-5 { --rind: #9cad62; }
.rind-6 { --rind: #e0a51f; }
.rind-7 { --rind: #b9733a; }
.rind-8 { --rind: #94506b; }
.rind-9 { --rind: #dc7428; }
.rind-10 { --rind: #57504d; }

.cheese path, .label {
  stroke: color-mix(in srgb, var(--rind) 45%, #3a2005);
  stroke-width: 1.6;
  stroke-linejoin: round;
}

.rind { fill: var(--rind); }
.top { fill: color-mix(in srgb, var(--rind) 72%, #fff6d0); }
.paste { fill: #ffe999; }
.hole { fill: #e2b94e; }
.label { fill: #fffdf5; }

text {
  fill: var(--ink);
  font: 700 26px var(--font-sans);
  text-anchor: middle;
}

.two-digits { font-size: 24px; letter-spacing: -1.5px; }

.cross {
  fill: none;
  stroke: #96795a;
  stroke-width: 5.5;
  stroke-linecap: round;
}
