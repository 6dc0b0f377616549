main { max-width: 92rem; margin: 0 auto; padding: 0 clamp(.6rem, 2vw, 1.5rem) .75rem }
