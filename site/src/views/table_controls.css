.footer, .choice { display: flex; flex-wrap: wrap; align-items: center; gap: .5rem .75rem; }
.footer p { margin: 0 auto 0 0; }

/* This is the width above which the data table has its headers. */
@media (width > 48rem) {
  .sort { display: none; }
}
