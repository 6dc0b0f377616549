.page-sheet { width: 52rem; max-width: calc(100vw - 1rem); font: .9rem/1.45 var(--font-sans) }
.broad { width: 62rem; background: var(--background) }
.contents { display: grid; grid-template-columns: minmax(0, 1fr); gap: .75rem }
header { display: flex; align-items: center; justify-content: space-between }
h2 { color: var(--gold); font-size: 1.6rem }
