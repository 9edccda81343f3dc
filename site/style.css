@import "stet/look";

@palette { color: #f0b44c; gray: cool }

/* Brass is for what to do and aim at, and sea green is for the glass as it is. */
:root {
  --brass: light-dark(#8a5a00, #f0b44c);
  --glass: light-dark(#12756c, #7fd8cc);
  --ink: #1c1405;
  --background: light-dark(#fff, #0d141c);
  --card: light-dark(#fff, #16202b);
  --popover: light-dark(#fff, #16202b);
  --keycap: light-dark(#eef1f4, #223040);
  --secondary: var(--keycap);
  --muted: var(--keycap);
  --accent: var(--keycap);
  --border: light-dark(#d5dae0, #2a394a);
  --radius: 12px;
  --font-size: 16px;
  --font-heading: "Iowan Old Style", "Palatino Linotype", Palatino, Georgia, "Liberation Serif", serif;
}

/* Each grit keeps its color wherever it's drawn. */
[data-grit=grit_60] { --grit: #ef6f8a; }
[data-grit=grit_80] { --grit: #f7a35c; }
[data-grit=grit_120] { --grit: #c5d86d; }
[data-grit=grit_180] { --grit: #93dc72; }
[data-grit=grit_220] { --grit: #6fd39b; }
[data-grit=grit_320] { --grit: #62c9e3; }
[data-grit=micron_25] { --grit: #a9d6f5; }
[data-grit=micron_15] { --grit: #7faaf7; }
[data-grit=micron_12] { --grit: #8b8df7; }
[data-grit=micron_9] { --grit: #b09af5; }
[data-grit=micron_5] { --grit: #e79ad8; }
[data-grit=micron_3] { --grit: #f5cfdc; }
.grit-name::before { content: ""; display: inline-block; margin-right: .55rem; padding: .3rem; border-radius: 50%; background: var(--grit); }
.check-name { color: var(--glass); font-weight: 700; }

.page { display: grid; grid-template-columns: minmax(0, 1fr); gap: .75rem; max-width: 84rem; margin: 0 auto; padding: .75rem clamp(.75rem, 2.5vw, 2rem) 4rem; }

.panel { min-width: 0; padding: 1.25rem; border: 1px solid var(--border); border-radius: 18px; background: var(--card); }
.panel tr { --row-background: var(--card); }
.panel thead, .panel th { background: var(--card); }

/* The data table's own "Sort by" is a list, so table_controls.stet draws buttons in its place. */
.panel .data-table .table-order { display: none; }

h2 { font: 600 1.5rem/1.2 var(--font-heading); }

/* A button that looks and moves like a key. */
.keycap { height: auto; margin-bottom: 5px; border: 1px solid var(--border); border-radius: 16px; background: var(--keycap); box-shadow: 0 5px 0 #0007; white-space: normal; touch-action: manipulation; user-select: none; transition: translate 60ms, box-shadow 60ms; }
.keycap:hover:enabled { border-color: var(--muted-foreground); }
.keycap:active:enabled { translate: 0 4px; box-shadow: 0 1px 0 #0007; }
.keycap:disabled { opacity: .45; }

button kbd { color: inherit; }
button kbd kbd { border-color: color-mix(in srgb, currentColor 35%, transparent); border-radius: 6px; background: none; font-weight: 600; }

/* At the bottom, "Put it back" would appear under the finger that just removed a tap. */
.toasts { --toasts-inset: .75rem .75rem auto auto; }

/* A pile of those offers would reach the keys too, so older ones wait behind the newest two. */
.toast[data-kind=info] ~ .toast[data-kind=info] ~ .toast[data-kind=info] { display: none; }

.alert:has(button) { flex-wrap: wrap; align-items: center; }

/* A long touch that selects text, or a press on a disabled button, would move the focus without
   bench_dialog.stet hearing of it. */
dialog { user-select: none; }
dialog button:disabled { pointer-events: none; }

.big-buttons { display: flex; gap: .5rem; }
.big-buttons button { flex: 1; min-height: 3.5rem; font-size: 1.15rem; }

@media (max-width: 40rem) {
  button kbd.shortcut { display: none; }
}
