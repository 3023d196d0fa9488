.moves { display: flex; align-items: center; gap: 0.5rem; }
button { min-width: 10.5rem; min-height: 2.7rem; font-weight: 600; transition: opacity 0.2s; }
.risky { border-color: var(--warning-sign); color: var(--warning-sign); }

.turns { display: flex; flex: 1; align-items: center; justify-content: end; gap: 0.25rem; color: var(--soft-ink); }
.turns span { margin: 0 0.3rem; white-space: nowrap; }
.turns i { width: 0.75rem; height: 0.75rem; border: 2px solid var(--primary); border-radius: 50%; background: var(--primary); }
.turns .spent { border-color: var(--rule); background: none; }

@media (max-width: 760px), (1000px < width < 1200px) {
  .moves { flex-wrap: wrap; gap: 0.3rem; }
  button { flex: 1; min-width: 0; padding-inline: 0.3rem; font-size: 0.9rem; line-height: 1; white-space: normal; }
  .turns { order: -1; flex-basis: 100%; justify-content: center; font-size: 0.85rem; }
}

@media (max-width: 500px) {
  button :global(svg) { display: none; }
}
