.notice { overflow: hidden; }
header { display: flex; align-items: baseline; justify-content: space-between; padding: 0.35rem 0.9rem; background: var(--site); }
h2 { font: 800 0.9rem var(--font-sans); letter-spacing: 0.06em; text-transform: uppercase; }
.countdown { font-size: 0.9rem; font-weight: 600; }

ol { display: grid; grid-template: repeat(3, auto) / 1fr 1fr; grid-auto-flow: column; margin: 0; padding: 0.35rem; }
li { display: flex; align-items: center; gap: 0.35rem; padding: 0.2rem 0.35rem; border-radius: 8px; }
.next { background: #fcefc7; }
li p { display: flex; flex: 1; flex-wrap: wrap; align-items: center; justify-content: space-between; font-size: 0.85rem; line-height: 1.2; }
.date, small { color: var(--soft-ink); font-size: 0.78rem; }
small { flex-basis: 100%; }

.thumbnail { position: relative; flex: none; width: 2.9rem; }
.thumbnail :global(*) { animation: none; }
.thumbnail b {
  position: absolute;
  inset: 0 auto auto -0.15rem;
  width: 1rem;
  border: 1px solid var(--ink);
  border-radius: 4px;
  background: var(--site);
  font-size: 0.7rem;
  line-height: 0.9rem;
  text-align: center;
}

@media (max-width: 460px) {
  ol { grid-template: none / 1fr; grid-auto-flow: row; }
  .thumbnail { width: 2.4rem; margin-right: 0.3rem; }
}
