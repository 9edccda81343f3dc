.spell-key {
  display: grid;
  grid-template: 1fr auto auto / minmax(0, 1fr);
  place-items: center;
  gap: .5rem;
  height: auto;
  min-height: 15rem;
  margin-bottom: 10px;
  padding: 1.25rem;
  border-radius: 26px;
  background: radial-gradient(110% 90% at 50% 15%, #ffd689, #f0b44c 60%, #e29f30);
  box-shadow: 0 10px 0 #96631a, inset 0 2px 0 #fff8;
  color: var(--ink);
  text-align: center;
  touch-action: manipulation;
  user-select: none;
  transition: translate 60ms, box-shadow 60ms;
}

.spell-key:active { translate: 0 8px; box-shadow: 0 2px 0 #96631a; }
.spell-key:focus-visible { outline: 3px solid var(--foreground); outline-offset: 3px; }
.count { display: block; font-size: clamp(6rem, 13vw, 11rem); font-weight: 800; line-height: 1; }
.stage { font-size: 1.35rem; }
.hint { min-height: 1.5em; font-weight: 600; }
.legend { display: flex; justify-content: center; align-items: center; gap: .9rem; width: 100%; padding-top: .9rem; border-top: 2px solid #1c140526; font-size: 2rem; font-weight: 800; }
.legend :global(kbd kbd) { padding: .3rem 1.4rem; border-color: #1c140566; background: #fff4; color: var(--ink); font-size: 1rem; }

@media (prefers-reduced-motion: no-preference) {
  .count { animation: land 250ms ease-out; }
}

@keyframes land { from { scale: 1.18; opacity: .4; } }
