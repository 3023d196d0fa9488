.diary { grid-column: 1 / -1; }
header { display: flex; align-items: baseline; gap: 0.8rem; margin: 0 0.3rem 0.5rem; }
h2 { font-size: 1.35rem; }
.total, .blank, .where, .count, small { color: var(--soft-ink); }

.weeks { display: grid; grid-template-columns: repeat(auto-fill, minmax(min(23rem, 100%), 1fr)); gap: 1rem; }
article { padding: 0.8rem 1rem; }
article:nth-child(7) { grid-column: 1 / -1; }
h3 { font-size: 1.15rem; }
h4 { margin: 0.6rem 0 0; padding-bottom: 0.15rem; border-bottom: 1px solid #d9a79a; font: italic 600 0.95rem var(--font-heading); }
.where { padding: 0.1rem 0; font-size: 0.8rem; font-style: italic; }
.blank { padding: 0.3rem 0; font-size: 0.85rem; }

ol { margin: 0; padding: 0; }
li { display: flex; align-items: center; gap: 0.4rem; padding: 0.1rem 0.2rem; border-bottom: 1px solid #ece3cf; font-size: 0.85rem; }
li p { display: grid; flex: 1; line-height: 1.2; }
.count { flex: none; width: 1.1rem; font-size: 0.75rem; text-align: right; }
.unplanned { background: #fdf5dc; }
.unplanned .what { font-weight: 600; }
