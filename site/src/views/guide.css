.guide { width: min(56rem, 100vw - 1rem); max-width: none; background: var(--paper); color: var(--ink); }
h2 { font-size: 1.5rem; outline: none; }
h3 { font-size: 1.05rem; }
p { color: var(--soft-ink); font-size: 0.9rem; }

.poses { display: grid; grid-template-columns: repeat(auto-fit, minmax(8.5rem, 1fr)); gap: 0.7rem; margin: 1rem 0; padding: 0; }
li { display: grid; align-content: start; justify-items: start; gap: 0.3rem; }
li p { font-size: 0.85rem; line-height: 1.3; }
svg { width: 100%; border-radius: 8px; background: linear-gradient(#d5e2d6 82%, #d9b489 82%); }
.notes { display: grid; grid-template-columns: repeat(auto-fit, minmax(min(20rem, 100%), 1fr)); gap: 0.9rem 1.5rem; }
