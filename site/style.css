@import "stet/look";
@import "./layouts.css";

@palette { color: #b8362b; gray: warm }

:root {
  --font-heading: "Iowan Old Style", "Palatino Linotype", Palatino, Georgia, serif;
  --radius: 0.7rem;
  --swing: cubic-bezier(0.3, 1.7, 0.5, 1);

  /* The cabin and its load are the same by day and by night. */
  --tram-red: #c23b2e;
  --tram-shade: #8f271e;
  --cream: #fff6df;
  --ink: #3a2616;
  --iron: light-dark(#39424d, #7d879b);
  --wood: #b98248;
  --wood-dark: #7d5230;
  --row-mark: #c2362a;
  --column-mark: #1f62a8;
  --level: #2c7a43;
  --tentative: #6b2fa3;
}

h2, h3 { font-family: var(--font-heading); font-weight: 700; }

.scene {
  position: fixed;
  inset: 0;
  z-index: -2;
  width: 100%;
  height: 100lvh;
  background: linear-gradient(light-dark(#9fd2f0, #101936), light-dark(#f4f3df, #5a4a78) 65%);
}

.axis-row { --mark: var(--row-mark); --mark-on-paper: light-dark(var(--mark), #f2897e); }
.axis-column { --mark: var(--column-mark); --mark-on-paper: light-dark(var(--mark), #86b8ec); }

.paper {
  padding: 1rem 1.25rem;
  border-radius: 1rem;
  background: light-dark(#fffcf3, #26242b);
  box-shadow: 0 0.5rem 1.75rem #12283a33;
}

/* A line starts level when it's selected, and then tips. */
@keyframes tip {
  from { rotate: 0deg; }
}

@media (prefers-reduced-motion: reduce) {
  * { animation: none !important; transition: none !important; }
}
