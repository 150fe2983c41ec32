header { display: flex; align-items: center; gap: 0.5rem; padding: 0.7rem 1.5rem 0; }
h1 { margin: 0 auto 0 0; color: light-dark(#1d3a52, var(--cream)); font-size: clamp(1.05rem, 4vw, 1.75rem); line-height: 1.1; }
button { flex: none; border-color: transparent; background: light-dark(#fffcf3, #26242b); }

@media (width < 62rem) {
  header { gap: 0.3rem; padding-inline: 0.75rem; }
}
