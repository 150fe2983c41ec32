.dock { width: min(100%, var(--station-width)); }

.wheels {
  display: flex;
  justify-content: center;
  align-items: end;
  margin-bottom: -0.4rem;
}

.place {
  flex: 0 1 5rem;
  min-width: 0;
  padding: 0;
  background: none;
  cursor: grab;
  touch-action: none;
  transition: translate 0.15s, opacity 0.2s;
}

.place[aria-pressed="true"] {
  translate: 0 -0.7rem;
  filter: drop-shadow(0 0 2px #fff) drop-shadow(0 0 6px #fff);
}

.is-loaded { opacity: 0.35; filter: grayscale(1); cursor: pointer; touch-action: manipulation; }
.is-carried { opacity: 0.35; }

.carried {
  position: fixed;
  z-index: 2;
  width: 5.5rem;
  translate: -50% -60%;
  rotate: -6deg;
  filter: drop-shadow(0 0.5rem 0.4rem #0005);
  pointer-events: none;
}

.prompt {
  margin: 0;
  padding: 0.4rem 0.5rem 0.5rem;
  border-top: 0.6rem solid #d09c5f;
  border-radius: 0.4rem;
  background: #6d4526;
  box-shadow: 0 0.4rem 1rem #12283a44;
  color: var(--cream);
  font-size: 0.9rem;
  text-align: center;
}

/* Compact: the wheels are smaller. */
@media (width < 34rem), (height < 31rem) {
  .wheels { flex-wrap: wrap; }
  .place { flex-basis: 3.2rem; }

  /* A long list takes two rows, and the upper one gets a shelf. */
  .wheels:has(> :nth-child(8)) {
    max-width: 17rem;
    margin-inline: auto;
    row-gap: 0.2rem;
    background: linear-gradient(var(--wood) 0 0) 0 2.15rem / 100% 0.4rem no-repeat;
  }

  .prompt { font-size: 0.8rem; }
}

/* Sideways: there's room for each place to be as tall as a finger. */
@media (width >= 34rem) and (height < 31rem) {
  .dock { width: 100%; }
  .place { flex-basis: min(3.6rem, 20%); min-height: 2.75rem; }
  .wheels:has(> :nth-child(8)) { max-width: 19rem; row-gap: 0.75rem; background-position-y: 2.45rem; }
}
