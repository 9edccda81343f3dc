.key-row { display: flex; flex-wrap: wrap; gap: .75rem; outline: none; }
.keycap { flex: 1 1 8.5rem; display: grid; grid-template-columns: 1fr auto; align-content: start; align-items: start; gap: 0; padding: .85rem 1rem; text-align: left; }
.picture { height: 2.75rem; color: var(--glass); }
.picture :global(svg) { width: auto; height: 2.25rem; }
strong { grid-column: 1 / -1; font-size: 1.15rem; }
small { grid-column: 1 / -1; color: var(--muted-foreground); font-size: 1rem; }

@media (width > 70rem) and (max-height: 55rem) {
  .keycap { padding: .6rem .75rem; }
}
