/*
Room is kept for the longest words, so that the buttons below don't move under a finger. Each least
height is what the panel measures without one, rounded up or with some to spare. It's measured in the
narrowest window of its size, on the mornings of two noises that fit.tests plays. These are in rem,
from Chromium with a scroll bar, and other fonts will differ.

  size           window   lines of story + advice   measured   kept
  wider sheet    761      2 + 2                     10.76      10.8
  narrow sheet   601      3 + 2                     11.85      12.3
  phone          360      4 + 2                     11.81      13.9
  small phone    320      5 + 2                     15.75      16.9
  tiny phone     280      6 + 3                     18.01      18.1

If the words grow, measure again. scene.css leaves room for the first of these in a short window.
*/
.reading { display: grid; grid-template-rows: auto 1fr auto; min-height: 10.8rem; gap: 0.1rem; padding: 0.6rem 1rem 0.7rem; border-bottom: 1px solid var(--rule); transition: background 0.3s; }
.reading:not(:has(.advice)) { min-height: 0; }
.bad-sign { background: #fdebd9; }
.story { font: 600 1.08rem/1.3 var(--font-heading); }
.advice { color: var(--soft-ink); font-size: 0.92rem; line-height: 1.3; }

.signs { display: flex; flex-wrap: wrap; gap: 0.5rem; margin: 0.4rem 0 0; padding: 0; }
li { display: flex; flex: 1; align-items: center; gap: 0.6rem; }
li p { display: grid; line-height: 1.25; }
small { color: var(--soft-ink); }
.lens { flex: none; width: 3.6rem; height: 3.6rem; overflow: hidden; border: 2px solid var(--rule); border-radius: 50%; background: #d5e2d6; }
.lens svg { width: 100%; height: 100%; overflow: visible; }
.bad .lens { border-color: var(--warning-sign); }
.bad strong { color: var(--warning-sign); }

/* The close-up follows his head as he lowers it. */
.head { scale: 1.25; transition: translate 0.45s; }
.head.pose-warning { translate: 5% -14%; }
.head:is(.pose-asleep, .pose-panic) { translate: 0 -30%; }
.head.pose-waiting { translate: 0 2%; }
.head:is(.pose-curious, .pose-watchful) { scale: 1.1; translate: 0 12%; }

/* Narrow sheet (see style.css). */
@media (max-width: 760px), (1000px < width < 1200px) {
  .reading { min-height: 12.3rem; }
  .story { font-size: 1rem; }
  .meaning { display: none; }
}

/* Phone. */
@media (max-width: 600px) {
  .reading { min-height: 13.9rem; padding-inline: 0.7rem; }
  .story { font-size: 0.92rem; line-height: 1.25; }
  .advice { font-size: 0.85rem; }
  .signs { gap: 0.2rem; }
  li { gap: 0.3rem; min-height: 3rem; font-size: 0.78rem; }
  .lens { width: 2.7rem; height: 2.7rem; }
}

/* Small phone: each sign's words go below its picture. */
@media (width < 360px) {
  .reading { min-height: 16.9rem; }
  li { flex-direction: column; gap: 0.1rem; text-align: center; }
}

/* Tiny phone. */
@media (width < 320px) {
  .reading { min-height: 18.1rem; }
}

@media (forced-colors: active) {
  .bad strong { text-decoration: underline 2px; }
}
