@import "stet/look";

@palette { color: #2f6f73; gray: warm }

:root {
  --font-heading: "Iowan Old Style", "Palatino Linotype", Palatino, Georgia, serif;
  --font-size: 15px;
  --radius: 10px;

  --desk: #f3ead9;
  --paper: #fffcf4;
  --rule: #e2d5bb;
  --ink: #33261f;
  --soft-ink: #6d5c4d;
  --site: #f6c64f;
  --star: #c98a08;

  /* Each reaction has one color, wherever it's shown. */
  --asleep: #35609f;
  --curious: #2c7a55;
  --watchful: #85700f;
  --warning-sign: #ad4a0a;
  --panic: #b0262f;
}

/*
The views' sheets go by these sizes of window. A condition can't be given a name, so each sheet
writes it out, under the name that it has here.

  one column     up to 1000    The papers go below the room's sheet, and not beside it.
  snug sheet     761 to 839,   The room's sheet is about 720 to 800 wide.
                 1200 to 1279
  narrow sheet   up to 760,    The room's sheet is under about 720 wide.
                 1001 to 1199
  phone          up to 600     Margins and type shrink.
  small phone    under 360     The signs' words don't fit beside their pictures.
  tiny phone     under 320     Six tiles don't fit in a row.
  short laptop   over 1000 wide, and under 780 high

The sheet's two sizes each come twice because, above 1000, the papers and the margins take 480 of
the window. So the sheet is as narrow in a window of 1100 as in one of 650.

Two more sizes are each a single view's own: 500 for the moves, and 460 for the notice.
*/
.page { min-height: 100dvh; background: var(--desk); color: var(--ink); }
h1, h2, h3 { font-family: var(--font-heading); }
h1, h2, h3, p, li { margin: 0; }
svg { display: block; }

.sheet {
  background: var(--paper);
  border: 1px solid var(--rule);
  border-radius: 14px;
  box-shadow: 0 2px 0 var(--rule);
}

@media (prefers-reduced-motion: reduce) {
  *, ::before, ::after { animation: none !important; transition: none !important; }
}
