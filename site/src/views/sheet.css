.page-sheet {
  --inset: 24px;
  width: 52rem;
  max-width: calc(100vw - 1rem);
  padding: var(--inset);
  font: .9rem/1.45 var(--font-sans);
}

.broad { width: 62rem; background: var(--background) }
.contents { display: grid; grid-template-columns: minmax(0, 1fr); gap: .75rem; background: inherit }
h2 { color: var(--gold); font-size: 1.6rem }

/* The title and Close stay at the sheet's top edge, and the rest scrolls under them. */
header {
  position: sticky;
  z-index: 3;
  top: calc(-1 * var(--inset));
  display: flex;
  align-items: center;
  justify-content: space-between;
  margin: -.7rem calc(-1 * var(--inset));
  padding: .7rem var(--inset);
  background: inherit;
}

/* This keeps a control that's tabbed to clear of them. */
header ~ :global(* :is(button, select)) { scroll-margin-top: 5rem }

@media (max-width: 48rem) {
  .page-sheet { --inset: .875rem }
  h2 { font-size: 1.25rem }
  header button { margin-right: -6px }
}
