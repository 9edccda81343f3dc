.glass { fill: var(--glass); }
.tool { fill: var(--muted-foreground); opacity: .45; }
.track { fill: none; stroke: var(--glass); stroke-width: 3.5; stroke-linecap: round; stroke-linejoin: round; }
.turned-over { rotate: 180deg; }

@media (prefers-reduced-motion: no-preference) {
  .pieces { transition: rotate 400ms; }
}
