.stack { outline: none; }
ul { display: grid; grid-template-columns: minmax(0, 1fr); gap: .5rem; margin: 0; padding: 0; }
li { display: flex; align-items: center; margin: 0; padding-right: .4rem; border: 1px solid var(--border); border-radius: 14px; }
li:has([aria-current=true]) { border-color: var(--brass); }
.choice { flex: 1; display: block; min-width: 0; height: auto; padding: .75rem 1rem; border-radius: 14px; overflow-wrap: anywhere; text-align: left; white-space: normal; }
small { display: block; color: var(--muted-foreground); }
