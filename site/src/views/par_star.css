.par-star { display: inline-grid; place-items: center; width: 1.3rem; height: 1.3rem; border-radius: 50%; background: var(--gold); color: var(--ink); font: .95rem/1 var(--font-sans) }
