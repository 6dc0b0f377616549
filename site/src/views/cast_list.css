.role { gap: .35rem; font-size: .8rem; line-height: 1.3 }
h3 { font-size: 1.08rem; line-height: 1.15 }
.part { margin-top: -.3rem; color: var(--muted-foreground) }

.wants { display: flex; flex-wrap: wrap; gap: .2rem }
.wants li { padding: .05rem .35rem; border: 1px dashed var(--feeling); border-radius: 1rem; color: var(--feeling); font-size: .72rem }
.wants .met { border-style: solid; background: var(--feeling); color: var(--ink) }
.wants .met::before { content: "✓" }

/* There's room for two lines, so that the shelves don't move under the pointer. */
.forecast { min-height: 2.6em; color: var(--muted-foreground) }
.stirs { color: var(--feeling) }
