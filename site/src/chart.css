.chart { position: relative; }
.frame { overflow-x: auto; scroll-padding-inline: min(8rem, 25%); scrollbar-width: thin; }
svg { display: block; max-width: none; }
.tick, .flag { font-size: 12px; fill: var(--muted-foreground); }

.lane-name {
  position: absolute;
  left: 0;
  translate: 0 -50%;
  max-width: 7rem;
  overflow: hidden;
  padding: 3px 12px 3px 10px;
  border-radius: 0 1rem 1rem 0;
  font: 600 14px var(--font-heading);
  text-overflow: ellipsis;
  white-space: nowrap;
  color: var(--sheet);
  pointer-events: none;
}
.lane-name.prison { top: 72px; background: var(--homeward); }
.lane-name.home { top: 252px; background: var(--outward); }

.invitation {
  position: absolute;
  top: 162px;
  left: 50%;
  width: min(25rem, 88%);
  padding: 0.8rem 1.2rem;
  translate: -50% -50%;
  border: 1px solid var(--rule);
  border-radius: 10px;
  background: var(--sheet);
  text-align: center;
}
.invitation strong { display: block; font: 600 1.2rem var(--font-heading); }

.future { fill: var(--foreground); opacity: 0.035; }
.week { stroke: var(--rule); }
.lane { stroke: var(--foreground); stroke-width: 1.5; opacity: 0.55; }
.today { stroke: var(--foreground); stroke-width: 1; }
.flag { font-weight: 600; fill: var(--foreground); }
.visit rect { fill: var(--together); opacity: 0.28; }
.visit line { stroke: var(--together); opacity: 0.5; }
.visit .flag { fill: var(--together); }
.call rect { fill: var(--together); opacity: 0; }
.call line { stroke: var(--together); stroke-width: 1.5; stroke-dasharray: 3 3; }
.talk, .handle { cursor: pointer; outline: none; }
.talk:is(:hover, [aria-pressed="true"]) rect { opacity: 0.5; }
.talk:focus-visible rect { opacity: 0.7; stroke: var(--foreground); stroke-width: 2; }
.card-route, .card-route .flag { fill: var(--festive); }
.card-route line { stroke: var(--festive); stroke-width: 2; stroke-dasharray: 0.1 6; stroke-linecap: round; }

.flight { cursor: pointer; outline: none; transition: opacity 150ms; }
.faded { opacity: 0.18; }
.target { stroke: var(--ink); stroke-width: 16; stroke-linecap: round; stroke-opacity: 0; }
.flight:hover .target, .flight[aria-pressed="true"] .target { stroke-opacity: 0.12; }
.flight:focus-visible { opacity: 1; }
.flight:focus-visible .target { stroke-opacity: 0.35; }
.mention { fill: none; stroke: var(--foreground); stroke-width: 1.5; opacity: 0.7; }
