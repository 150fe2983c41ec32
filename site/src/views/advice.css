.advice { display: grid; gap: 0.5rem; outline: none; }
h2 { margin: 0; font-size: 1.1rem; }
p { margin: 0; font-size: 0.95rem; line-height: 1.45; }

.ways { display: flex; flex-wrap: wrap; gap: 0.3rem 0.9rem; margin: 0; padding: 0; list-style: none; }
.ways li { margin: 0; line-height: 1.1; text-align: center; }
.strip { display: flex; align-items: end; border-bottom: 3px solid var(--wood); color: var(--muted-foreground); }
.strip span { display: grid; align-items: end; width: 1.9rem; height: 1.7rem; }
.strip :global(svg) { scale: 1.3; transform-origin: bottom; }
.is-ruled-out .strip { opacity: 0.8; filter: grayscale(1); }
.ways small { color: light-dark(#a3261b, #ff9f94); font-size: 0.72rem; }
