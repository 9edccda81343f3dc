.hollow { display: grid; grid-template-columns: 1fr 1.6fr; gap: 1rem; margin-top: .75rem; }
section { display: flex; flex-direction: column; justify-content: space-between; }
dl { display: flex; flex-wrap: wrap; justify-content: space-between; gap: .75rem; margin: 0; }
dl > div { display: block; }
dl > :first-child { color: var(--glass); }
dl > :last-child { color: var(--brass); }
dd { margin: 0; color: inherit; font-size: clamp(1rem, 1.7vw, 1.35rem); font-weight: 700; }
dt, .ratio { color: var(--muted-foreground); font-size: .95rem; font-weight: 400; }

@media (max-width: 60rem) {
  .hollow { grid-template-columns: minmax(0, 1fr); }
}
