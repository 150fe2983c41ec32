.mixed { white-space: nowrap; word-spacing: -0.2em; }

.stacked {
  position: relative;
  display: inline-grid;
  font-size: max(0.72em, 0.7rem);
  line-height: 1.1;
  text-align: center;
  vertical-align: middle;
}

.stacked > :last-child { border-top: 1px solid; }
