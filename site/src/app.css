.house { max-width: 96rem; margin: 0 auto; padding: 0 clamp(.6rem, 2vw, 1.5rem) .75rem; background: none }
nav { display: flex; align-items: center; justify-content: end; min-height: 2.6rem }
nav a { margin-right: auto; color: var(--gold); font: 700 1.1rem var(--font-heading); text-decoration: none }
nav a::before { content: "‹ " / "" }

.unsaved {
  position: sticky;
  z-index: 2;
  bottom: 0;
  display: grid;
  place-content: center;
  height: var(--notice-room);
  margin: .5rem 0 0 auto;
  border-radius: .5rem .5rem 0 0;
  background: #ffb066;
  color: var(--ink);
  font: 700 min(.8rem, 3.7vw) / 1 var(--font-sans);
  text-align: center;
}

/* On a desktop, it keeps to the column that's beside the stage. */
@media not (max-width: 72rem) {
  .unsaved { width: 19rem }
}
