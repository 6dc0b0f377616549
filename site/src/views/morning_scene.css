.morning { display: grid; grid-template-columns: 1.1fr 1fr; align-items: center; gap: 1.5rem 2.5rem; max-width: 76rem; margin: .5rem auto; animation: appear 1s }
.telling { display: grid; gap: .8rem }
h2 { margin-top: -.6rem; outline: none; color: var(--gold); font-size: clamp(1.8rem, 4vw, 2.6rem); line-height: 1.1 }

.echoes { display: grid; gap: .4rem }
.echoes li { display: flex; align-items: center; gap: .7rem; line-height: 1.3 }
.echoes b { display: block; color: var(--feeling); font-size: .8rem }
.decision { font: 1.25rem/1.4 var(--font-heading) }

.tally { color: var(--muted-foreground); font-size: .85rem }
.morning :global(.bedroom) { width: 100%; border-radius: 1rem; box-shadow: 0 0 5rem #f5c95c22 }

.score { display: flex; gap: 2rem; margin: 0 }
.score dd { display: flex; align-items: center; gap: .4rem; margin: 0; font: 700 1.6rem/1.1 var(--font-heading) }

.album { display: grid; grid-column: 1 / -1; grid-template-columns: repeat(auto-fit, minmax(10rem, 1fr)); gap: .5rem }
.album li { display: grid; align-content: start; padding: .5rem .7rem; border: 1px dashed var(--input); border-radius: .5rem }
.album b { color: var(--muted-foreground); font: italic 1rem/1.3 var(--font-heading) }
.album .seen { border-style: solid; background: var(--card) }
.album .seen b { color: var(--foreground); font-style: normal }
.album [aria-current] { border-color: var(--gold) }

@media (max-width: 56rem) {
  .morning { grid-template-columns: minmax(0, 1fr) }
}
