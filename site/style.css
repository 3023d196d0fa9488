@import "stet/look";

@palette { color: #2f6f73; gray: warm }

:root {
  --font-heading: "Iowan Old Style", "Palatino Linotype", Palatino, Georgia, serif;
  --font-size: 15px;
  --radius: 10px;

  --desk: #f3ead9;
  --paper: #fffcf4;
  --rule: #e2d5bb;
  --ink: #33261f;
  --soft-ink: #6d5c4d;
  --site: #f6c64f;
  --star: #c98a08;

  /* Each reaction has one color, wherever it's shown. */
  --asleep: #35609f;
  --curious: #2c7a55;
  --watchful: #85700f;
  --warning-sign: #ad4a0a;
  --panic: #b0262f;
}

.page { min-height: 100dvh; background: var(--desk); color: var(--ink); }
h1, h2, h3 { font-family: var(--font-heading); }
h1, h2, h3, p, li { margin: 0; }
svg { display: block; }

.sheet {
  background: var(--paper);
  border: 1px solid var(--rule);
  border-radius: 14px;
  box-shadow: 0 2px 0 var(--rule);
}

@media (prefers-reduced-motion: reduce) {
  *, ::before, ::after { animation: none !important; transition: none !important; }
}
