path { fill: none; stroke-linejoin: round; }

.ripples { pointer-events: none; }
.ripples path { opacity: 0; vector-effect: non-scaling-stroke; animation: spread ease-out var(--repeats, 1); }
.glyph { flex: none; width: 1.75rem; height: 1.75rem; }

@keyframes spread {
  from { transform: scale(0.08); opacity: 0.95; }
  60% { opacity: 0.55; }
}

@media (forced-colors: active) {
  .glyph path { stroke: currentcolor; }
  .glyph circle { fill: currentcolor; }
}
