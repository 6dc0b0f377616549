/* The stage's column narrows in a short window, to keep the shelves in view. */
.theater {
  display: grid;
  grid-template-columns: minmax(0, max(52rem, (100dvh - 25rem) * 960 / 420)) 19rem;
  grid-template-rows: auto auto 1fr;
  justify-content: center;
  gap: .75rem 1.25rem;
}

.show { display: grid; grid-template-columns: minmax(0, 1fr); grid-area: 1 / 1 / 4; align-content: start; gap: .6rem }
.aids { display: grid; align-content: start; gap: .4rem }
header { display: flex; flex-wrap: wrap; align-items: baseline; gap: 0 .75rem }
h2 { font-size: 1.5rem }
.setting { color: var(--muted-foreground); font: italic 1rem var(--font-heading) }

.stage { position: relative }

.coaching {
  position: absolute;
  inset: 12% 20% auto;
  padding: .5rem .9rem;
  border-radius: .4rem;
  background: var(--foreground);
  color: var(--ink);
  font: 1.08rem/1.25 var(--font-heading);
  text-align: center;
  rotate: -1deg;
}

@media (max-width: 46rem), (max-width: 72rem) and (max-height: 28rem) {
  .coaching { position: static; margin-top: .6rem; font-size: .95rem; rotate: none }
}

/* On a phone, the stage stays in sight while the shelves scroll under it. */
@media (max-width: 46rem) and (orientation: portrait) {
  .stage { display: contents }
  .stage :global(.scene) { position: sticky; top: 2px; z-index: 1 }
  :is(.show, .aids) :global(button) { scroll-margin-top: calc(100vw * 420 / 960 + .5rem) }
}

@media (max-width: 72rem) {
  .theater { --title-room: 3.4rem; --cues-room: 5rem; display: flex; flex-direction: column }

  /* The stage is never taller than the room between the dream's title and the cues. */
  .stage { justify-self: center; width: min(100%, (100svh - var(--notice-room) - var(--cues-room) - var(--title-room)) * 960 / 420) }

  /* The margins keep the stage, or a button that's tabbed to, clear of the cues. */
  :is(.show, .aids) :global(:is(button, .scene)) { scroll-margin-bottom: var(--cues-room) }
}

/* On a phone that's held sideways, the stage needs all the height that it can get. */
@media (max-width: 72rem) and (max-height: 28rem) {
  h2 { font-size: 1.2rem }
  .setting { font-size: .85rem }
}
