.billing { justify-content: space-between; width: 100%; font-weight: 700 }
.candidate { --icon-size: 1.7rem; display: inline-flex; vertical-align: middle; align-items: center; gap: .5rem; font-weight: 700 }
.points { font-weight: 700 }
.nothing { color: var(--muted-foreground); font-weight: 400 }
.total { display: inline-block; min-width: 2rem; border-radius: 1rem; text-align: center }
.convincing { background: var(--gold); color: var(--ink) }

/* The offer shares the verdict's cell, since a phone on its side has no room for another column. */
.standing { display: flex; flex: 1; flex-wrap: wrap; align-items: center; justify-content: space-between; gap: 0 .6rem }
.hitch { flex-basis: 100%; color: var(--muted-foreground); font-size: .8rem; font-style: italic }
.send-on { border: 1px solid var(--gold); color: var(--gold); font-weight: 700 }
