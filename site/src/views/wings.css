/* A tile is never narrower than its name, and a shelf that then doesn't fit starts a new row. */
.wings { display: flex; flex-wrap: wrap; gap: .5rem }
.shelf { display: grid; flex: 1 1 22%; grid-template-columns: repeat(3, 1fr); grid-template-rows: auto 1fr; gap: .25rem 2px }
h3 { grid-column: 1 / -1; color: var(--feeling); border-bottom: 2px solid var(--feeling) }

.tile {
  --icon-size: 3.4rem;
  position: relative;
  display: flex;
  flex-direction: column;
  align-items: center;
  justify-content: start;
  gap: 0;
  padding: .65rem 0 .3rem;
  border: 1px solid transparent;
  border-radius: .5rem;
  line-height: 1.25;
  text-align: center;
  cursor: pointer;
}

.tile:hover { background: var(--accent) }
.tile.onstage { border-color: var(--feeling); background: var(--muted) }
.tile > :global(svg) { max-width: 100% }
.tile :global(svg) { transform-origin: bottom; transition: rotate .2s, opacity .2s }
.tile:hover :global(svg) { rotate: -5deg }
.small-prop :global(svg) { scale: .68 }
.medium-prop :global(svg) { scale: .85 }
.stuck :global(svg) { opacity: .5 }
.needed { position: absolute; top: 1rem; left: .15rem; color: var(--gold) }
b { margin-inline: 1px; font-size: .78rem; white-space: nowrap }
small { color: var(--muted-foreground); font-size: .68rem; letter-spacing: -.02em }

em {
  position: absolute;
  top: -.15rem;
  padding: 0 .3rem;
  border-radius: .25rem;
  background: var(--muted-foreground);
  color: var(--ink);
  font-size: .64rem;
  font-style: normal;
  font-weight: 700;
  white-space: nowrap;
}

.onstage em { background: var(--feeling) }

.tile.jammed { border-color: var(--gold); background: repeating-linear-gradient(-45deg, #f5c95c22 0 .4rem, transparent 0 .8rem); cursor: not-allowed }
.tile.jammed :global(svg) { opacity: 1; rotate: none }
.jammed em { background: var(--gold) }
.padlock { position: absolute; top: .9rem; right: .1rem; display: grid; padding: .2rem; border-radius: 50%; background: var(--gold); color: var(--ink) }
.tile .padlock :global(svg) { width: .8rem; height: .8rem; scale: 1 }

@media (max-width: 46rem) {
  .shelf { flex-basis: 40% }
  b { font-size: .66rem }
}

@media (max-width: 22rem) {
  .shelf { flex-basis: 100% }
  b { font-size: .78rem }
}
