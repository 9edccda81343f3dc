svg { display: block; width: 100%; }
path { fill: none; stroke-linecap: round; }
.glass { fill: color-mix(in srgb, var(--glass) 22%, transparent); }
.face { stroke: var(--glass); stroke-width: 2.5; }
.intended { stroke: var(--brass); stroke-width: 1.5; stroke-dasharray: 5 6; }
.straightedge { stroke: var(--muted-foreground); stroke-width: 3; }
.gauge { stroke: var(--foreground); stroke-width: 1.5; }
