.notice { width: min(42rem, 100vw - 1rem); max-width: none; background: light-dark(#fffcf3, #26242b); }
header { display: flex; align-items: center; justify-content: space-between; }
h2 { margin: 0; font-size: 1.6rem; }
