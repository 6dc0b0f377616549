.cast { display: grid; grid-template-columns: repeat(4, minmax(0, 1fr)); gap: .5rem }

.role {
  display: flex;
  flex-direction: column;
  gap: .35rem;
  padding: .55rem .65rem;
  border-top: 3px solid var(--feeling);
  border-radius: .5rem;
  background: var(--card);
  font-size: .8rem;
  line-height: 1.3;
}

h3 { font-size: 1.08rem; line-height: 1.15 }
.part { margin-top: -.3rem; color: var(--muted-foreground) }

.wants { display: flex; flex-wrap: wrap; gap: .2rem }
.wants li { padding: .05rem .35rem; border: 1px dashed var(--feeling); border-radius: 1rem; color: var(--feeling); font-size: .72rem }
.wants .met { border-style: solid; background: var(--feeling); color: var(--ink) }
.wants .met::before { content: "✓" }

/* There's room for two lines, so that the shelves don't move under the pointer. */
.forecast { min-height: 2.6em; color: var(--muted-foreground) }
.stirs { color: var(--feeling) }

@media (max-width: 46rem) {
  .cast { grid-template-columns: repeat(2, minmax(0, 1fr)) }
}

/* Only enlarged text makes a phone this narrow. */
@media (max-width: 19rem) {
  .cast { grid-template-columns: minmax(0, 1fr) }
}
