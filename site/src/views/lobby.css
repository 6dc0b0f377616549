.lobby { display: grid; gap: .6rem; max-width: 68rem; margin: 0 auto }
.marquee { display: grid; grid-template-columns: 1fr 1fr; align-items: center; gap: 1rem 2rem }
h1 { color: var(--gold); font-size: clamp(2.8rem, 7vw, 5.4rem); line-height: .98 }
h1 i { color: var(--foreground); font-size: .6em; font-weight: 400; white-space: nowrap }
.marquee p { max-width: 29rem; margin-top: 1rem; font: 1.3rem/1.4 var(--font-heading) }
.marquee .muted { margin-top: .4rem; font-style: italic }

.sleepers { display: grid; grid-template-columns: repeat(3, 1fr); gap: 1rem }
.sleepers > li { display: flex; flex-direction: column; gap: .6rem; padding: 1rem; border-radius: .75rem; background: var(--card) }
header { display: flex; align-items: center; gap: .75rem }
header :global(.portrait) { width: 4.2rem }
h3 { font-size: 1.6rem; line-height: 1.1 }
.problem { flex: 1; font: 1.12rem/1.3 var(--font-heading) }
.record { color: var(--muted-foreground); font-size: .82rem }
.record b { color: var(--gold) }

.stagings { display: grid; grid-template-columns: repeat(2, minmax(0, 1fr)); gap: .6rem .4rem; margin-top: .2rem }
.stagings li { display: grid }
.stagings a { position: relative; display: grid; align-content: start; padding: .4rem .55rem; border: 1px solid var(--border); border-radius: .5rem; color: inherit; line-height: 1.25; text-decoration: none }
.stagings a:hover { background: var(--accent) }
.stagings .under-way { border-color: var(--muted-foreground); background: var(--muted) }
.stagings b { font-size: .85rem }
.stagings small { color: var(--muted-foreground); font-size: .78rem }
.best { white-space: nowrap }
.stagings em { position: absolute; bottom: -.45rem; right: .4rem; padding: 0 .3rem; border-radius: .25rem; background: var(--muted-foreground); color: var(--ink); font-size: .68rem; font-style: normal; font-weight: 700 }
.stagings :global(.par-star) { position: absolute; top: -.35rem; right: -.25rem }

@media (max-width: 46rem) {
  .marquee, .sleepers { grid-template-columns: 1fr }
  .marquee p { font-size: 1.1rem }
}
