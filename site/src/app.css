.house { max-width: 96rem; margin: 0 auto; padding: 0 clamp(.6rem, 2vw, 1.5rem) .75rem; background: none }
nav { display: flex; align-items: center; justify-content: end; min-height: 2.6rem }
nav a { margin-right: auto; color: var(--gold); font: 700 1.1rem var(--font-heading); text-decoration: none }
nav a::before { content: "‹ " / "" }
