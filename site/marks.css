/* The marks that the drawing and its key share. */
.marks text { text-anchor: middle; }
.marks .path, .marks .ahead, .marks .way-back { stroke: var(--ink); stroke-width: 2.5; stroke-linecap: round; }
.marks .guessed, .marks .way-back { stroke-dasharray: 7 6; }
.marks .ahead { stroke-dasharray: 0.1 7; opacity: 0.6; }
.marks .landed { fill: var(--ink); }
.marks .moving { fill: var(--ink); stroke: var(--ink); stroke-width: 8; stroke-opacity: 0.22; }
.marks .unheard, .marks :is(.lost, .gone) circle { fill: var(--sheet); stroke: var(--ink); stroke-width: 2; }
.marks :is(.lost, .gone) text { font-size: 14px; font-weight: 700; fill: var(--ink); }
.marks .gone { --ink: var(--muted-foreground); }
.marks .returned { color: var(--sheet); }
.marks g.returned > circle { fill: var(--ink); stroke: var(--sheet); stroke-width: 1.5; }
.marks .envelope rect { fill: var(--ink); stroke: var(--sheet); stroke-width: 1.5; }
.marks .envelope path { fill: none; stroke: var(--sheet); stroke-width: 1.3; stroke-linejoin: round; }
.marks .crossing { fill: var(--sheet); stroke: var(--foreground); stroke-width: 1.5; pointer-events: none; }
.marks .asks circle { fill: #f3c64f; }
.marks .asks text { font-size: 11px; font-weight: 700; fill: #3d2c00; }
.marks .talk-seal { color: var(--together); }
.marks .talk-seal > circle { fill: var(--sheet); stroke: var(--together); stroke-width: 1.5; }
.marks .in-person { color: var(--sheet); }
.marks .in-person > circle { fill: var(--together); }
