/* In a short window the roof is cropped, which leaves 29.5rem for the title, the reading and the controls. */
.scene { width: 100%; max-height: max(13.9rem, 100dvh - 29.5rem); overflow: hidden; }

/* The day wears on as its turns are spent. */
.turns-4 { --sky: #d9ecf0; --sun: translate(34px, 120px); }
.turns-3 { --sky: #c6e4f2; --sun: translate(70px, 60px); }
.turns-2 { --sky: #bfe0f2; --sun: translate(124px, 40px); }
.turns-1 { --sky: #e4e3d4; --sun: translate(180px, 70px); }
.turns-0 { --sky: #f3c9a6; --sun: translate(222px, 150px); }
.sky { fill: var(--sky); transition: fill 1.2s; }
.sun { fill: #fbdd83; transform: var(--sun); transition: transform 1.2s; }

.stool { transition: transform 0.4s ease-in-out; }

.pounding { --repeats: infinite; }

.burst text {
  font: italic 700 24px var(--font-heading);
  text-anchor: middle;
  fill: var(--ink);
  stroke: var(--paper);
  stroke-width: 5;
  stroke-linejoin: round;
  paint-order: stroke;
}

.burst .passing { opacity: 0; animation: pass 1.8s ease-out; }

@keyframes pass {
  from { transform: translateY(24px); }
  15%, 70% { opacity: 1; }
}
