.beat { gap: .45rem; animation: appear .6s backwards }
footer { margin-top: auto }
.line, .flop { font: 1.05rem/1.25 var(--font-heading) }
.flop { color: var(--muted-foreground); font-style: italic }

.memory { padding: .45rem .55rem; border-radius: .4rem; background: color-mix(in srgb, var(--feeling) 14%, transparent); font-size: .82rem; line-height: 1.35 }
.memory .eyebrow { color: var(--feeling) }
