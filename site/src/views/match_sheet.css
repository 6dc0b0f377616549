.billing { justify-content: space-between; width: 100%; font-weight: 700; text-align: start; white-space: normal }
.candidate { --icon-size: 1.7rem; display: inline-flex; vertical-align: middle; align-items: center; gap: .5rem; font-weight: 700 }
.points { font-weight: 700 }
.nothing { color: var(--muted-foreground); font-weight: 400 }
.total { display: inline-block; min-width: 2rem; border-radius: 1rem; text-align: center }
.convincing { background: var(--gold); color: var(--ink) }

/* The offer shares the verdict's cell, since a phone on its side has no room for another column. */
.standing { display: flex; flex: 1; flex-wrap: wrap; align-items: center; justify-content: space-between; gap: 0 .6rem }
.hitch { flex-basis: 100%; color: var(--muted-foreground); font-size: .8rem; font-style: italic }
.send-on { border: 1px solid var(--gold); color: var(--gold); font-weight: 700 }

/* In a narrow card the score goes under the name, and the button stays as tall as it was. */
@media (max-width: 56rem) {
  .billing { gap: .2rem; padding-inline: .4rem; line-height: 1.05 }
}

/* At this width data_table makes each row a card, with a line for each cell. Two lines will do. */
@media (max-width: 48rem) {
  .scores :global(tbody tr) { align-items: center; gap: .1rem .4rem; padding: .4rem 0 }
  .scores :global(tbody td) { order: 1; flex: 1 0 4.5rem; margin: 0; padding: 0; font-size: .8rem; line-height: 1.25 }
  .scores :global(tbody td::before) { float: none; width: auto; margin: 0; font-size: .7rem; line-height: inherit }
  .scores :global(tbody td:has(.total)) { flex: 0 0 2.2rem }

  /* The name and the verdict fill the first line, and the points the second. */
  .scores :global(tbody td:first-child) { order: 0; flex: 0 0 7.6rem; font-size: .9rem }
  .scores :global(tbody td:last-child) { order: 0; flex: 1 0 calc(100% - 8.1rem) }
  .scores :global(tbody td:last-child::before) { content: none }
  .candidate, .points { white-space: nowrap }
}
