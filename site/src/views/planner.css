.planner { display: grid; gap: 0.4rem; }
.line { display: grid; grid-template-columns: 6.8rem 1fr; align-items: center; }
.line p { display: grid; line-height: 1.15; }
small { color: var(--soft-ink); font-size: 0.75rem; }

/* Tiles share a row equally, but none is narrower than its longest word, whatever the font. */
.choices { display: flex; flex-wrap: wrap; gap: 0.35rem; }

label {
  position: relative;
  display: flex;
  flex: 1;
  align-items: center;
  gap: 0.3rem;
  min-width: min-content;
  margin: 0;
  padding: 0.3rem;
  border: 1px solid var(--rule);
  border-radius: 8px;
  font-size: 0.85rem;
  font-weight: 500;
  line-height: 1.1;
}

/* The radio button covers its tile unseen, so the tile keeps the browser's keys and clicks. */
input { position: absolute; inset: 0; width: 100%; height: 100%; margin: 0; opacity: 0; cursor: pointer; }
input:disabled { opacity: 0; cursor: not-allowed; }
label:hover { background: var(--desk); }
label:has(:checked) { border-color: var(--primary); background: #e3efe9; box-shadow: inset 0 0 0 1px var(--primary); }
label:has(:focus-visible) { outline: 2px solid var(--ink); outline-offset: 1px; }
label:has(:disabled) { border-style: dashed; background: none; opacity: 0.45; }
.prop { flex: none; width: 2.15rem; }

/* Snug sheet (see style.css): a tile only just holds its picture beside its words. */
@media (760px < width < 840px), (1200px <= width < 1280px) {
  label { gap: 0.15rem; padding-inline: 0.15rem; font-size: 0.78rem; }
  .prop { width: 1.75rem; }
}

/* Narrow sheet: the picture goes above the words. */
@media (max-width: 760px), (1000px < width < 1200px) {
  label { flex-direction: column; gap: 0.1rem; padding: 0.25rem 0.1rem; font-size: 0.75rem; text-align: center; }
}

/* Phone: each row's title goes above its tiles. */
@media (max-width: 600px) {
  .line { grid-template-columns: 1fr; gap: 0.15rem; }
  .line p { display: flex; align-items: baseline; gap: 0.4rem; }
  .choices { gap: 0.2rem; }
  label { font-size: 0.68rem; }
}

/* Small phone. */
@media (width < 360px) {
  .prop { width: 1.75rem; }
}

/* Tiny phone: six tiles no longer fit in a row, so they make two rows of three. */
@media (width < 320px) {
  .choices:has(> :nth-child(6)) label { flex-basis: 30%; }
}

/* Forced colors drop the tint and the shadow that mark a choice. */
@media (forced-colors: active) {
  label:has(:checked) { forced-color-adjust: none; border-color: Highlight; background: Highlight; color: HighlightText; box-shadow: none; }
  label:has(:focus-visible) { outline-color: CanvasText; }
}
