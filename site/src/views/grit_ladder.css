.ladder { display: grid; grid-template-columns: repeat(var(--columns), minmax(0, 1fr)); gap: .4rem; --columns: 8; }
button { position: relative; display: flex; align-items: center; justify-content: center; gap: .6rem; height: auto; padding: .5rem .3rem; border: 2px solid transparent; border-radius: 14px; color: var(--muted-foreground); line-height: 1.25; text-align: left; white-space: nowrap; }
button:hover { background: var(--card); }
.used, [aria-pressed=true] { color: var(--foreground); }
.outside { border-style: dashed; border-color: var(--muted-foreground); }
[aria-pressed=true] { border-color: var(--grit); background: var(--card); }
svg { flex: none; width: 2.5rem; height: 2.5rem; }
circle { fill: var(--grit); opacity: .15; }
path { stroke: var(--grit); stroke-linecap: round; }
small { display: block; color: var(--muted-foreground); }

/* The mark sits on the border, so that it doesn't push the keys down. */
em { position: absolute; bottom: -.5rem; padding: 0 .3rem; border-radius: .4rem; background: var(--background); color: var(--brass); font: 600 .7rem/1.2 var(--font-sans); }

/* More than eight grits give up their pictures, to take no more rows. */
.crowded { --columns: 12; }
.crowded svg { display: none; }
.crowded button { background: var(--card); text-align: center; }

@media (max-width: 68rem) {
  .ladder { --columns: 4; }
  .crowded { --columns: 6; }
}

@media (max-width: 40rem) {
  svg { display: none; }
  button { padding: .3rem 0; background: var(--card); text-align: center; }

  /* A phone needs a third row, and the advice has to stay in sight. */
  .crowded { --columns: 4; margin-block: -.3rem; }
  .crowded button { padding: .1rem 0 .2rem; line-height: 1.1; }
}
