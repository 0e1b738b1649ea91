article {
  position: relative;
  display: grid;
  grid-template-columns: repeat(auto-fit, minmax(min(17rem, 100%), 1fr));
  gap: 1.25rem 2rem;
  padding: 1.1rem 1.25rem 1.25rem;
  border-top: 2px solid var(--ink);
  outline: none;
  background: color-mix(in srgb, var(--ink) 5%, var(--sheet));
}

.part { display: grid; align-content: start; gap: 0.45rem; }
h2 { padding-right: 2rem; font-size: 1.25rem; color: var(--ink); }
h3 { font: 600 0.78rem/1.9 var(--font-sans); letter-spacing: 0.06em; text-transform: uppercase; color: var(--muted-foreground); }
.question { display: grid; justify-items: start; gap: 0.2rem; margin-bottom: 0.3rem; }
.row { margin-top: 0.3rem; }
.close { position: absolute; top: 0.6rem; right: 0.6rem; }
