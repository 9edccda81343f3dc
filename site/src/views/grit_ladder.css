.ladder { display: grid; grid-template-columns: repeat(8, minmax(0, 1fr)); gap: .4rem; }
button { display: flex; align-items: center; justify-content: center; gap: .6rem; height: auto; padding: .5rem .3rem; border: 2px solid transparent; border-radius: 14px; color: var(--muted-foreground); line-height: 1.25; text-align: left; white-space: nowrap; }
button:hover { background: var(--card); }
.used, [aria-pressed=true] { color: var(--foreground); }
[aria-pressed=true] { border-color: var(--grit); background: var(--card); }
svg { flex: none; width: 2.5rem; height: 2.5rem; }
circle { fill: var(--grit); opacity: .15; }
path { stroke: var(--grit); stroke-linecap: round; }
small { display: block; color: var(--muted-foreground); }

@media (max-width: 68rem) {
  .ladder { grid-template-columns: repeat(4, minmax(0, 1fr)); }
}

@media (max-width: 40rem) {
  svg { display: none; }
  button { padding: .3rem 0; background: var(--card); text-align: center; }
}
