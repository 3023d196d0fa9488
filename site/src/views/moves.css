.moves { display: grid; grid-template-columns: repeat(4, minmax(0, 1fr)); align-items: center; gap: 0.3rem 0.5rem; }
button { min-height: 2.7rem; font-weight: 600; transition: opacity 0.2s; }
.risky { border-color: var(--warning-sign); color: var(--warning-sign); }

.forecast { grid-column: span 3; font-size: 0.85rem; line-height: 1.2; }
.turns { display: flex; align-items: center; justify-content: center; gap: 0.25rem; color: var(--soft-ink); font-size: 0.85rem; }
.turns span { margin: 0 0.3rem; white-space: nowrap; }
.turns i { flex: none; width: 0.75rem; height: 0.75rem; border: 2px solid var(--primary); border-radius: 50%; background: var(--primary); }
.turns .spent { border-color: var(--rule); background: none; }

@media (max-width: 760px), (1000px < width < 1200px) {
  .moves { gap: 0.3rem; }
  button { padding-inline: 0.3rem; font-size: 0.9rem; line-height: 1; white-space: normal; }
  .turns { flex-wrap: wrap; gap: 0.1rem 0.25rem; line-height: 1.1; }
}

@media (max-width: 500px) {
  .forecast { align-content: center; min-height: 2lh; font-size: 0.8rem; }
  .turns span { flex-basis: 100%; text-align: center; }
  button :global(svg) { display: none; }
}
