.crew-report { display: grid; gap: .6rem; max-width: 76rem; margin: 1.5rem auto .5rem; padding-top: .75rem; border-top: 1px solid var(--border); animation: appear 1s }
h3 { font-size: 1.4rem }
.dreams { display: grid; grid-template-columns: repeat(4, minmax(0, 1fr)); gap: .5rem }

.entry { display: flex; flex-direction: column; gap: .4rem; padding: .6rem .7rem; border: 1px solid transparent; border-radius: .5rem; background: var(--card); font-size: .85rem; line-height: 1.35 }
h4 { margin: -.35rem 0 0; font: 700 1.1rem/1.2 var(--font-heading) }
ul { color: var(--muted-foreground) }
.parts b { color: var(--foreground) }
.memories { padding-top: .4rem; border-top: 1px dashed var(--border) }
.memories b { color: var(--feeling) }

.marked { border-color: var(--foreground) }
.blame { padding: .35rem .5rem; border-radius: .4rem; background: var(--foreground); color: var(--ink) }

@media (max-width: 56rem) {
  .dreams { grid-template-columns: repeat(auto-fit, minmax(min(18rem, 100%), 1fr)) }
}
