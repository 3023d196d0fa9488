.home { max-width: 86rem; margin: auto; padding: 0 1rem 2rem; }
header { display: flex; flex-wrap: wrap; align-items: center; gap: 0 1rem; min-height: 3.4rem; }
h1 { font-size: 1.35rem; outline: none; }
nav { display: flex; gap: 0.1rem; }
.today { flex: 1; color: var(--soft-ink); font-weight: 600; white-space: nowrap; }

main { display: grid; grid-template-columns: minmax(0, 1fr) 27rem; gap: 1rem; }
.room { display: flex; flex-direction: column; overflow: clip; }
.papers { display: grid; align-content: space-between; gap: 0.7rem; }
.plan { margin-top: auto; padding: 0.7rem 1rem 0; }

/* The buttons stay within reach while he's in sight. */
.act { position: sticky; bottom: 0; margin-bottom: auto; padding: 0.7rem 1rem; background: var(--paper); }

/* What's scrolled into view has to clear them. */
.room :global(:is(.reading, input)) { scroll-margin-bottom: 6.5rem; }

/* Short laptop: the spacing gives way, so that the buttons hide no choice. */
@media (width > 1000px) and (height < 780px) {
  .home { max-width: 80rem; }
  header { min-height: 2.7rem; }
  .room { align-self: start; }
  .plan { padding-top: 0.3rem; }
  .act { padding-block: 0.3rem; }
}

/* One column. style.css lists these sizes, and the narrow sheet follows from this one. */
@media (max-width: 1000px) {
  nav span { display: none; }
  main { grid-template-columns: minmax(0, 1fr); }
  .papers { grid-template-columns: repeat(auto-fit, minmax(min(24rem, 100%), 1fr)); align-items: start; }
}

/* Phone: the title has a line to itself. */
@media (max-width: 600px) {
  .home { padding-inline: 0.4rem; }
  header { padding: 0.5rem 0.3rem 0.2rem; }
  h1 { flex-basis: 100%; font-size: 1.15rem; }
  .plan, .act { padding-inline: 0.5rem; }
  .act { padding-block: 0.4rem; }
}
