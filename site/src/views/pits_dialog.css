.stack { --gap: .6rem; outline: none; }
.keycap { display: flex; align-items: center; gap: 1rem; width: 100%; padding: .75rem 1rem; text-align: left; }
.keycap > span { flex: 1; }
strong { display: block; font-size: 1.3rem; }
small { color: var(--muted-foreground); font-size: 1rem; }
svg { flex: none; width: 5.5rem; height: 5.5rem; }
circle { fill: color-mix(in srgb, var(--glass) 18%, transparent); stroke: var(--muted-foreground); stroke-width: 4; }
path { stroke-linecap: round; }
.ground { stroke: var(--glass); stroke-width: 1.3; opacity: .5; }
.pits { stroke: var(--foreground); stroke-width: 5.5; }
