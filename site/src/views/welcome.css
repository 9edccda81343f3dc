main { display: grid; grid-template-columns: 1.2fr 1fr; gap: 2rem 5rem; align-items: center; max-width: 68rem; margin: 3vh auto; }
.pitch { display: grid; gap: 1.5rem; }
h1 { font-size: clamp(2rem, 4.2vw, 3.3rem); line-height: 1.08; }
em { display: block; color: var(--brass); }
ol { display: grid; gap: .6rem; margin: 0; padding-left: 1.4rem; color: var(--muted-foreground); font-size: 1.05rem; }
li::marker { color: var(--brass); font-weight: 700; }
strong { color: var(--foreground); }
button { min-height: 3rem; padding-inline: 1.25rem; }
.panel { padding: 1.75rem; }

@media (max-width: 52rem) {
  main { grid-template-columns: minmax(0, 1fr); }
}
