/* The last column has to hold the count of turns too. */
.moves { --turns-width: 8.6rem; display: grid; grid-template-columns: 1.2fr 0.95fr 1fr 1fr minmax(var(--turns-width), 1fr); align-items: center; gap: 0.3rem 0.5rem; }
button { min-height: 2.7rem; padding-inline: 0.4rem; font-size: 0.88rem; font-weight: 600; line-height: 1; white-space: normal; transition: opacity 0.2s; }
.risky { border-color: var(--warning-sign); color: var(--warning-sign); }

.forecast { grid-column: span 4; font-size: 0.85rem; line-height: 1.2; }
.turns { display: flex; align-items: center; justify-content: center; gap: 0.25rem; color: var(--soft-ink); font-size: 0.85rem; }
.turns span { margin-left: 0.15rem; white-space: nowrap; }
.turns i { flex: none; width: 0.75rem; height: 0.75rem; border: 2px solid var(--primary); border-radius: 50%; background: var(--primary); }
.turns .spent { border-color: var(--rule); background: none; }

/* Narrow sheet (see style.css): the count of turns goes below its dots. */
@media (max-width: 760px), (1000px < width < 1200px) {
  .moves { --turns-width: 3.7rem; gap: 0.3rem; }
  .turns { flex-wrap: wrap; gap: 0.1rem 0.25rem; line-height: 1.1; }
}

/* Phone: the buttons have no room for icons. */
@media (max-width: 600px) {
  button :global(svg) { display: none; }
}

/* The forecast may take two lines here, so it always has room for them. */
@media (max-width: 500px) {
  .forecast { align-content: center; min-height: 2lh; font-size: 0.8rem; }
  .turns { column-gap: 0.15rem; font-size: 0.75rem; }
  .turns span { flex-basis: 100%; margin: 0; text-align: center; }
  .turns i { width: 0.65rem; height: 0.65rem; }
  button { padding-inline: 0.15rem; font-size: 0.82rem; }
}

/* Tiny phone: five buttons still share a row. */
@media (width < 320px) {
  .moves { --turns-width: 3.5rem; column-gap: 0.15rem; }
  button { padding-inline: 0.1rem; font-size: 0.75rem; }
}

@media (forced-colors: active) {
  .turns i { border-color: CanvasText; background: CanvasText; }
  .turns .spent { border-color: CanvasText; background: Canvas; }
  .primary, .risky { border-width: 3px; padding-inline: 0; }
  .risky { border-style: double; }
}
