.beats { display: grid; grid-template-columns: repeat(4, minmax(0, 1fr)); gap: .5rem }

.beat {
  display: flex;
  flex-direction: column;
  gap: .45rem;
  padding: .55rem .65rem;
  border-top: 3px solid var(--feeling);
  border-radius: .5rem;
  background: var(--card);
  animation: appear .6s backwards;
}

footer { margin-top: auto }
.line, .flop { font: 1.05rem/1.25 var(--font-heading) }
.flop { color: var(--muted-foreground); font-style: italic }

.memory { padding: .45rem .55rem; border-radius: .4rem; background: color-mix(in srgb, var(--feeling) 14%, transparent); font-size: .82rem; line-height: 1.35 }
.memory .eyebrow { color: var(--feeling) }

@media (max-width: 46rem) {
  .beats { grid-template-columns: repeat(2, minmax(0, 1fr)) }
}

/* Only enlarged text makes a phone this narrow. */
@media (max-width: 19rem) {
  .beats { grid-template-columns: minmax(0, 1fr) }
}
