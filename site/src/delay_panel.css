.delays { display: grid; grid-template-columns: 1fr 1fr; border-top: 1px solid var(--rule); }
.delay { display: grid; grid-template-columns: minmax(0, 1fr) 36%; align-items: start; gap: 1rem; padding: 1rem 1.75rem 1rem 1.25rem; }
.delay + .delay { border-left: 1px solid var(--rule); }

h2 { font: 600 0.78rem var(--font-sans); letter-spacing: 0.06em; text-transform: uppercase; color: var(--ink); }
.figure strong { font: 600 1.7rem var(--font-heading); }
.basis { font-size: 0.85rem; color: var(--muted-foreground); }

svg { width: 100%; overflow: visible; }
.axis { stroke: var(--muted-foreground); }
.range { fill: var(--ink); opacity: 0.25; }
circle { fill: var(--ink); stroke: var(--sheet); }
circle.limit { fill: var(--sheet); stroke: var(--ink); stroke-width: 1.5; }
text { text-anchor: middle; font-size: 11px; fill: var(--muted-foreground); }

@media (max-width: 52rem) {
  .delays { grid-template-columns: 1fr; }
  .delay + .delay { border-top: 1px solid var(--rule); border-left: 0; }
}

@media (max-width: 40rem) {
  .figure strong { display: block; }
}
