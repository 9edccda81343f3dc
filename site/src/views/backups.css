.reminder { display: flex; flex: none; align-items: center; gap: .75rem; }
.reminder button { color: var(--brass); }

@media (max-width: 64rem) {
  .reminder span { display: none; }
}
