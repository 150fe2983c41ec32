header { display: flex; align-items: center; gap: 0.5rem; padding: 0.7rem 1.5rem 0; }

/* The title is an enamel station sign, which the cable passes behind. */
h1 {
  margin: 0 auto 0 0;
  padding: 0.3em 0.7em;
  border: 2px solid #fff;
  border-radius: 0.45rem;
  background: #1d4270;
  box-shadow: 0 0 0 2px #1d4270;
  color: #fff;
  font-size: clamp(0.85rem, 3.7vw, 1.4rem);
  letter-spacing: 0.01em;
  line-height: 1.1;
}

button { flex: none; border-color: transparent; background: light-dark(#fffcf3, #26242b); }

/* Under 62rem: the header has less room to spare. */
@media (width < 62rem) {
  header { gap: 0.3rem; padding-inline: 0.75rem; }
}

/* Narrow: a button that doesn't fit takes another row, and doesn't widen the page. */
@media (width < 18.5rem) {
  header { flex-wrap: wrap; justify-content: end; }
  h1 { flex: 1 min-content; }
}

/* Sideways: this is beside the tram. */
@media (width >= 34rem) and (height < 31rem) {
  header { padding: 0.3rem 0 0 2px; }
  h1 { font-size: 0.85rem; }
  .wide-only { display: none; }
}
