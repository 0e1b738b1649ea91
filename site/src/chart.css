.chart { position: relative; }
.frame { overflow-x: auto; scrollbar-width: thin; }
svg { display: block; max-width: none; }
text { text-anchor: middle; font-size: 12px; fill: var(--muted-foreground); }

.lane-name {
  position: absolute;
  left: 0;
  translate: 0 -50%;
  max-width: 7rem;
  overflow: hidden;
  padding: 3px 12px 3px 10px;
  border-radius: 0 1rem 1rem 0;
  font: 600 14px var(--font-heading);
  text-overflow: ellipsis;
  white-space: nowrap;
  color: var(--sheet);
  pointer-events: none;
}
.lane-name.prison { top: 72px; background: var(--homeward); }
.lane-name.home { top: 252px; background: var(--outward); }

.future { fill: var(--foreground); opacity: 0.035; }
.week { stroke: var(--rule); }
.lane { stroke: var(--foreground); stroke-width: 1.5; opacity: 0.55; }
.today { stroke: var(--foreground); stroke-width: 1; }
.flag { font-weight: 600; fill: var(--foreground); }

.flight line { stroke: var(--ink); stroke-width: 2.5; stroke-linecap: round; }
.flight.guessed .path { stroke-dasharray: 7 6; }
.flight .ahead { stroke-dasharray: 0.1 7; opacity: 0.6; }
.landed, .moving { fill: var(--ink); }
.moving { stroke: var(--ink); stroke-width: 8; stroke-opacity: 0.22; }
.unheard { fill: var(--sheet); stroke: var(--ink); stroke-width: 2; }
.envelope rect { fill: var(--ink); stroke: var(--sheet); stroke-width: 1.5; }
.envelope path { fill: none; stroke: var(--sheet); stroke-width: 1.3; stroke-linejoin: round; }
.lost circle, .gone circle { fill: var(--sheet); stroke: var(--ink); stroke-width: 2; }
.lost text, .gone text { font-size: 14px; font-weight: 700; fill: var(--ink); }
.gone { --ink: var(--muted-foreground); }
.crossing { fill: var(--sheet); stroke: var(--foreground); stroke-width: 1.5; pointer-events: none; }
