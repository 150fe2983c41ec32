.rack {
  position: relative;
  display: grid;
  grid-template: repeat(var(--side), 1fr) / repeat(var(--side), 1fr);
  width: var(--rack-size);
  height: var(--rack-size);
}

svg { position: absolute; inset: 0; width: 100%; height: 100%; overflow: visible; }

.space {
  position: relative;
  width: 100%;
  height: 100%;
  min-height: 0;
  padding: 0;
  border-radius: 12%;
  background: none;
  cursor: pointer;
  touch-action: manipulation;
}

.has-wheel { cursor: grab; touch-action: none; }
.is-held, .is-target { box-shadow: inset 0 0 0 3px var(--ink); }
.space:focus-visible { outline: 3px solid var(--column-mark); outline-offset: -3px; }

@media (hover: hover) {
  .space:hover { background: #7d523014; }
  .is-holding .space:hover { box-shadow: inset 0 0 0 3px var(--wood); }
}
