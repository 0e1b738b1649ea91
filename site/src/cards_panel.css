.occasion { display: grid; grid-template-columns: auto minmax(0, 1fr); align-items: start; gap: 1rem; }
.advice { display: grid; gap: 0.15rem; }
h3 { font: 600 0.9rem var(--font-sans); color: var(--festive); }
.verdict { font: 600 1.15rem var(--font-heading); }
.advice .row { margin-top: 0.3rem; }

/* A postage stamp, whose dotted outline bites the perforations out of its edge. */
.stamp {
  display: grid;
  place-content: center;
  width: 4rem;
  height: 4.75rem;
  outline: 5px dotted var(--sheet);
  outline-offset: -2.5px;
  background: var(--festive);
  font: 600 1.7rem/1 var(--font-heading);
  text-align: center;
  color: var(--sheet);
}
.stamp small { font: 600 0.72rem/1.5 var(--font-sans); letter-spacing: 0.08em; text-transform: uppercase; color: inherit; }

.name { flex: 1 1 9rem; }
.day { width: 4rem; }
form .row { flex-basis: 100%; }
