.back { fill: #f6e6c2; }
.shelf { fill: var(--wood); }
.upright { fill: #e2c999; }

.mark {
  fill: var(--mark);
  stroke: var(--cream);
  stroke-width: 1.5;
  stroke-linejoin: round;
}
