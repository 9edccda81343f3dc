.fields { display: grid; grid-template-columns: repeat(2, minmax(0, 1fr)); gap: 1rem; align-items: end; }
input:not([type=checkbox]) { width: 100%; min-height: 2.75rem; font-size: 1.1rem; }
.summary { min-height: 3em; }
.summary strong { color: var(--brass); }
button { min-height: 3rem; padding-inline: 1.5rem; font-size: 1.05rem; }
.kit { display: grid; grid-template-columns: repeat(auto-fill, minmax(5.4rem, 1fr)); gap: 0 .25rem; width: 100%; }
.kit label { align-items: center; min-height: 2.5rem; white-space: nowrap; }
.kit input { margin-block: 0; }
.kit-problem { margin: 0; }
