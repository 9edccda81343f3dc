.guidance { display: grid; gap: 1rem; }
section { display: grid; align-content: center; gap: .3rem; padding-block: 1rem; }
h2 { color: var(--muted-foreground); font: 600 .8rem var(--font-sans); letter-spacing: .12em; text-transform: uppercase; }
strong { font: 700 clamp(1.7rem, 2.7vw, 2.2rem)/1.15 var(--font-heading); }
p { margin: 0; font-size: 1.1rem; line-height: 1.35; }
ul { display: grid; gap: .2rem; margin: .3rem 0 0; padding: 0; color: var(--muted-foreground); }
li { display: flex; align-items: center; gap: .5rem; margin: 0; }
button { min-height: 3rem; margin-top: .3rem; font-size: 1.1rem; }

.counts { display: grid; grid-template-columns: 1fr 1fr; gap: 1rem; margin: .2rem 0 0; }
.counts > div { display: block; }
dt, .guess, .finer { color: var(--muted-foreground); font-size: 1rem; }
dd { margin: 0; color: var(--brass); font-size: clamp(2.5rem, 3.8vw, 3.25rem); font-weight: 800; line-height: 1; }
.guess { font-size: .9rem; }

.advice { border-color: var(--tone); background: color-mix(in srgb, var(--tone) 12%, var(--card)); }
.advice strong { color: var(--tone); }
.steady { --tone: var(--glass); }
.onward { --tone: var(--brass); }
.stop { --tone: light-dark(#b3401e, #ff9d80); box-shadow: inset 0 0 0 2px var(--tone); }

@media (width > 70rem) and (max-height: 55rem) {
  .guidance { gap: .75rem; }
  .guidance > .panel { padding-block: .7rem; }
}

@media (40rem < width <= 60rem) {
  .guidance { grid-column: 1 / -1; grid-template-columns: 1fr 1fr; }
}

@media (max-width: 40rem) {
  .guidance { gap: .75rem; }
}
