.turn { display: grid; align-content: center; justify-items: center; gap: .5rem; text-align: center; }
svg { width: 100%; max-width: 18.5rem; }
text { fill: var(--muted-foreground); font-size: 12px; text-anchor: middle; dominant-baseline: central; }
.wanted { fill: var(--brass); font-size: 21px; font-weight: 800; }
.glass { fill: color-mix(in srgb, var(--glass) 20%, transparent); stroke: var(--glass); stroke-width: 3; }
.grains { stroke: var(--glass); stroke-linecap: round; opacity: .4; }
.mark { fill: var(--foreground); }
.arrow { fill: none; stroke: var(--brass); stroke-width: 5; stroke-linecap: round; }
.arrowhead { fill: var(--brass); }
p { margin: 0; }
strong { display: block; font-size: clamp(1.35rem, 2.3vw, 1.9rem); line-height: 1.25; }
span { display: block; max-width: 15rem; margin-inline: auto; color: var(--muted-foreground); }

@media (prefers-reduced-motion: no-preference) {
  .disk { transition: rotate 900ms ease-in-out; }
}

@media (max-width: 40rem) {
  .turn { grid-template-columns: 7.5rem 1fr; align-items: center; padding: .5rem; text-align: left; }
  strong { font-size: 1.25rem; }
  text { font-size: 17px; }
  .wanted { font-size: 28px; }
}
