.ending { display: grid; flex: 1; align-content: space-evenly; gap: 0.5rem; margin: 0; padding: 0.8rem 1rem; }
h2 { font-size: 1.8rem; outline: none; }
h3 { font-size: 1.3rem; }
h3::before, b::before { content: "★ " / ""; color: var(--star); }
ul { display: flex; flex-wrap: wrap; gap: 0.3rem; margin: 0.2rem 0 0; padding: 0; }
li { display: grid; flex: 1; padding: 0.2rem 0.5rem; border-radius: 8px; background: #fcefc7; line-height: 1.3; }
li span { color: var(--soft-ink); font-size: 0.8rem; }
dl { display: grid; grid-template-columns: repeat(auto-fit, minmax(9rem, 1fr)); gap: 0.5rem; margin: 0; }
dl div { display: flex; flex-direction: column-reverse; justify-content: start; padding: 0.4rem 0.7rem; border-radius: 8px; background: var(--desk); }
dt { margin: 0; color: var(--soft-ink); font-size: 0.8rem; font-weight: 400; }
dd { margin: 0; color: var(--ink); font: 700 1.6rem var(--font-heading); }
footer { display: flex; flex-wrap: wrap; align-items: center; gap: 0.6rem 2rem; }
label { flex: 1 1 16rem; gap: 0.1rem; font-weight: 400; }
input { width: 100%; }
button { min-height: 2.7rem; }

/* Phone: the machines' stars go three to a row. */
@media (max-width: 600px) {
  li { flex-basis: 30%; }
}

/* Tiny phone: they go two to a row. */
@media (width < 320px) {
  li { flex-basis: 45%; }
}
