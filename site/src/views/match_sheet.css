.billing { justify-content: space-between; width: 100%; font-weight: 700 }
.candidate { --icon-size: 1.7rem; display: inline-flex; vertical-align: middle; align-items: center; gap: .5rem; font-weight: 700 }
.points { font-weight: 700 }
.nothing { color: var(--muted-foreground); font-weight: 400 }
.total { display: inline-block; min-width: 2rem; border-radius: 1rem; text-align: center }
.convincing { background: var(--gold); color: var(--ink) }
