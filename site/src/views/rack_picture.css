.back { fill: #f6e6c2; }
.shelf { fill: var(--wood); }
.upright { fill: #e2c999; }

.mark {
  fill: var(--mark);
  stroke: var(--cream);
  stroke-width: 1.5;
  stroke-linejoin: round;
}

.tentative {
  fill: color-mix(in srgb, var(--tentative) 12%, transparent);
  stroke: var(--tentative);
  stroke-width: 3.5;
  stroke-dasharray: 9 6;
}

.band { fill: #fffefa; }

.tipped {
  transition: rotate 0.7s var(--swing);
  animation: tip 0.7s var(--swing);
}

.tipped .shelf, .tipped .upright { fill: color-mix(in srgb, var(--mark) 65%, #fff); }
