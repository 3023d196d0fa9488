.notice { overflow: hidden; }
header { display: flex; align-items: baseline; justify-content: space-between; padding: 0.35rem 0.9rem; background: var(--site); }
h2 { font: 800 0.9rem var(--font-sans); letter-spacing: 0.06em; text-transform: uppercase; }
.countdown { font-size: 0.9rem; font-weight: 600; }

ol { display: grid; grid-template: repeat(3, auto) / repeat(2, minmax(0, 1fr)); grid-auto-flow: column; margin: 0; padding: 0.25rem 0.35rem; }
li { display: grid; grid-template-columns: auto 1fr; align-items: center; gap: 0 0.35rem; padding: 0.2rem 0.35rem 0.3rem; border-radius: 8px; }
.next { background: #fcefc7; }
.working { box-shadow: inset 0 0 0 2px var(--site); }
li p { display: flex; flex-wrap: wrap; align-items: center; justify-content: space-between; font-size: 0.85rem; line-height: 1.2; }
.date, small { color: var(--soft-ink); font-size: 0.78rem; }
small { flex-basis: 100%; }
.at-work { padding: 0 0.3rem; border-radius: 4px; background: var(--site); font-size: 0.75rem; font-weight: 700; }

.mornings { display: grid; grid-column: 1 / -1; grid-template-columns: repeat(3, minmax(0, 1fr)); gap: 0.15rem; }
.mornings :global(span) { padding: 0; font-size: 0.72rem; line-height: 1.05rem; text-align: center; }
.to-come { border-radius: 1rem; color: var(--soft-ink); box-shadow: inset 0 0 0 1px var(--rule); }

.score { padding: 0.1rem; border-top: 1px solid var(--rule); font-size: 0.9rem; font-weight: 700; text-align: center; }
.score::before { content: "★ " / ""; color: var(--star); }

.thumbnail { position: relative; width: 2.2rem; }
.thumbnail :global(*) { animation: none; }
.thumbnail b {
  position: absolute;
  inset: 0 auto auto -0.15rem;
  width: 1rem;
  border: 1px solid var(--ink);
  border-radius: 4px;
  background: var(--site);
  font-size: 0.7rem;
  line-height: 0.9rem;
  text-align: center;
}

/* Two machines no longer fit side by side. */
@media (max-width: 460px) {
  ol { grid-template: none / 1fr; grid-auto-flow: row; }
  .thumbnail { width: 2.4rem; margin-right: 0.3rem; }
}
