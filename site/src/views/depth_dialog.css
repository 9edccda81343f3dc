form { gap: .75rem; }
.readout { display: flex; align-items: baseline; gap: .75rem; font-size: 1.5rem; }
input { flex: 1; width: 0; height: auto; font-size: 2.5rem; font-weight: 700; line-height: 1.2; text-align: right; }
.ago { display: flex; align-items: center; gap: .5rem; }
.ago label { flex: 1; font-size: 1.1rem; line-height: 1.15; }
.ago input { flex: 0 0 4.5rem; min-height: 3.5rem; padding-inline: .25rem; font-size: 1.7rem; text-align: center; }
.ago button { flex: 0 0 3.6rem; min-height: 3.25rem; padding: 0; font-size: 1.5rem; }
.remark { min-height: 3em; margin: 0; }
.pad { display: grid; grid-template-columns: repeat(3, 1fr); gap: .4rem .5rem; }
.pad button { min-height: 3.6rem; font-size: 1.7rem; }

/* On a short screen the spaces give way first, and then the words and the keys. */
@media (max-height: 49rem) {
  :global(dialog):has(> form > .ago) { padding-block: 1rem; }
  form { gap: .5rem; }
}

@media (max-height: 45rem) {
  p { font-size: .9rem; line-height: 1.25; }
  .pad { row-gap: .2rem; }
  .pad button, .big-buttons button { min-height: 3rem; }
}
