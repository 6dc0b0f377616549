.lobby { display: grid; gap: .6rem; max-width: 68rem; margin: 0 auto }
.marquee { display: grid; grid-template-columns: 1fr 1fr; align-items: center; gap: 1rem 2rem }
h1 { color: var(--gold); font-size: clamp(2.8rem, 7vw, 5.4rem); line-height: .98 }
h1 i { color: var(--foreground); font-size: .6em; font-weight: 400; white-space: nowrap }
.marquee p { max-width: 29rem; margin-top: 1rem; font: 1.3rem/1.4 var(--font-heading) }
.marquee .muted { margin-top: .4rem; font-style: italic }

.sleepers { display: grid; grid-template-columns: repeat(3, 1fr); gap: 1rem }
li { display: flex; flex-direction: column; gap: .6rem; padding: 1rem; border-radius: .75rem; background: var(--card) }
header { display: flex; align-items: center; gap: .75rem }
header :global(.portrait) { width: 4.2rem }
h3 { font-size: 1.6rem; line-height: 1.1 }
.problem { flex: 1; font: 1.12rem/1.3 var(--font-heading) }
.record { color: var(--muted-foreground); font-size: .82rem }
.record b { color: var(--gold) }

@media (max-width: 46rem) {
  .marquee, .sleepers { grid-template-columns: 1fr }
  .marquee p { font-size: 1.1rem }
}
