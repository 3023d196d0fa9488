.shelter {
  display: grid;
  align-content: center;
  gap: 2rem;
  max-width: 68rem;
  min-height: 100dvh;
  margin: auto;
  padding: 2rem 1rem;
}

header { display: grid; gap: 0.6rem; max-width: 44rem; margin: auto; text-align: center; }
h1 { font-size: clamp(2rem, 5vw, 3rem); line-height: 1.1; margin-bottom: 0.5rem; outline: none; }
header p { font-size: 1.1rem; text-wrap: balance; }

header .refusal {
  margin-top: 0.5rem;
  padding: 0.6rem 1rem;
  border: 2px solid var(--site);
  border-radius: var(--radius);
  background: var(--paper);
  font-size: 1rem;
}

ul {
  display: grid;
  grid-template-columns: repeat(auto-fit, minmax(14rem, 1fr));
  gap: 1.25rem;
  margin: 0;
  padding: 0;
}

li { display: flex; flex-direction: column; gap: 0.6rem; margin: 0; padding: 0.9rem; }
li svg { width: 100%; border-radius: 9px; background: linear-gradient(#d5e2d6 80%, #d9b489 80%); }
li h2 { font-size: 1.5rem; }
li p { flex: 1; color: var(--soft-ink); }
