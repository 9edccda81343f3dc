.chart { padding: .5rem 1rem 1.5rem 2.25rem; }
.chart > svg { display: block; width: 100%; height: 15rem; overflow: visible; }
text { fill: var(--muted-foreground); font-size: .85rem; }
.up { text-anchor: end; dominant-baseline: central; }
.across { text-anchor: middle; }
line { stroke-linecap: round; }
.rule { stroke: var(--border); }
.leg { stroke: var(--grit); stroke-width: 4; }
.estimated { stroke: var(--muted-foreground); stroke-width: 2.5; }
line.ahead { stroke: var(--glass); stroke-width: 2.5; stroke-dasharray: 1 7; }
rect.band { fill: var(--brass); opacity: .45; }
circle.reading { fill: var(--foreground); }
circle.now { fill: var(--card); stroke: var(--glass); stroke-width: 2.5; }

.chart-key { display: flex; flex-wrap: wrap; gap: .25rem 1.25rem; margin: 0; padding: 0; color: var(--muted-foreground); font-size: .9rem; }
li { display: flex; align-items: center; gap: .45rem; margin: 0; }
li::before { content: ""; }
li.reading::before { padding: 4px; border-radius: 50%; background: var(--foreground); }
li.now::before { padding: 5px; border: 2px solid var(--glass); border-radius: 50%; }
li.ahead::before { width: 1.3rem; border-top: 3px dotted var(--glass); }
li.band::before { width: 1.3rem; height: .5rem; background: var(--brass); opacity: .45; }
