/* The panel under the drawing, for the chosen letter or record. */
.details {
  position: relative;
  display: grid;
  grid-template-columns: repeat(auto-fit, minmax(min(17rem, 100%), 1fr));
  gap: 1.25rem 2rem;
  padding: 1.1rem 1.25rem 1.25rem;
  border-top: 2px solid var(--ink);
  outline: none;
  background: color-mix(in srgb, var(--ink) 5%, var(--sheet));
}

.details .part { display: grid; align-content: start; gap: 0.45rem; }
.details h2 { padding-right: 2rem; font-size: 1.25rem; color: var(--ink); }
.details h3 { font: 600 0.78rem/1.9 var(--font-sans); letter-spacing: 0.06em; text-transform: uppercase; color: var(--muted-foreground); }
.details .question { display: grid; justify-items: start; gap: 0.2rem; margin-bottom: 0.3rem; }
.details .row { margin-top: 0.3rem; }
.details .close { position: absolute; top: 0.6rem; right: 0.6rem; }
.details .note { white-space: pre-line; }
.details .answer { padding-left: 0.6rem; border-left: 3px solid var(--together); }
