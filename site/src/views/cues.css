/* The cues go above the call sheet, which grows, so that the button stays in one place. */
.cues { grid-area: 1 / 2; display: flex; flex-wrap: wrap; align-items: center; align-self: start; gap: .6rem; padding: .75rem; border-radius: .75rem; background: var(--card) }
svg { flex: none; width: clamp(4.5rem, 10vw, 6.5rem) }
.hand { transition: opacity .4s }
.spent { opacity: .15 }
.count { flex: 1 }
.moves { font: 700 1.25rem/1.1 var(--font-heading) }
.running-total { color: var(--muted-foreground); font-size: .85rem; line-height: 1.3 }
.running-total span { white-space: nowrap }
.primary { flex-basis: 100%; min-height: 2.9rem; font-size: 1.05rem }

@media (max-width: 72rem) {
  .cues { position: sticky; z-index: 2; bottom: calc(var(--notice-room) + .4rem); flex-wrap: nowrap; gap: .35rem; align-self: stretch; padding: .5rem; background: var(--accent); box-shadow: 0 0 1.5rem #000 }
  .moves { font-size: 1rem }
  .running-total { font-size: .75rem }
  .primary { flex-basis: auto; font-size: .95rem }
}

@media (max-width: 22rem) {
  svg { display: none }
}
