header { display: flex; align-items: center; gap: .4rem; min-height: 2.75rem; scroll-margin-top: 1rem; }
p { display: flex; flex: none; align-items: center; gap: .6rem; margin: 0 auto 0 0; font: 1.2rem/1.1 var(--font-heading); }
img { width: 1.9rem; height: 1.9rem; }
.mirror { flex: 0 1 auto; min-width: 0; }
strong { overflow: hidden; text-overflow: ellipsis; white-space: nowrap; }

@media (max-width: 48rem) {
  .at-work p span { display: none; }
}
