main { display: grid; grid-template-columns: minmax(0, 1fr); gap: 1rem; }
.at-hand { display: grid; grid-template-columns: 1.1fr .95fr 1.1fr; gap: 1rem; }

/* On a laptop the guidance gets wider and shorter, so that the row of keys stays whole. It
   has room for "Go finer" from the start, so that the page needn't scroll to keep the row still. */
@media (width > 70rem) and (max-height: 55rem) {
  .at-hand { grid-template-columns: 1fr .95fr 1.2fr; min-height: min(31rem, 100dvh - 19rem); }
}

@media (max-width: 60rem) {
  .at-hand { grid-template-columns: 1fr 1fr; }
}

@media (max-width: 40rem) {
  .at-hand { grid-template-columns: minmax(0, 1fr); gap: .75rem; }
}
