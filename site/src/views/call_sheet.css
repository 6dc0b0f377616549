.call-sheet { display: grid; gap: .45rem; padding: .75rem; border-radius: .75rem; background: var(--card) }
header { display: flex; align-items: center; gap: .6rem; font-size: .85rem; line-height: 1.2 }
header :global(.portrait) { width: 4rem }
.staging { align-self: start; margin-left: auto; white-space: nowrap }
h2 { font-size: 1.5rem }
.problem { font: 1.08rem/1.25 var(--font-heading) }
h3 { margin-top: .25rem }

ul { display: flex; flex-wrap: wrap; gap: .25rem }
ul:empty { display: none }

li {
  --icon-size: 1.8rem;
  display: flex;
  flex-basis: 100%;
  align-items: center;
  gap: .45rem;
  padding: .1rem .5rem;
  border: 1px dashed var(--input);
  border-radius: .4rem;
  color: var(--feeling);
  font-size: .82rem;
}

.stirred { border: 1px solid var(--feeling); background: color-mix(in srgb, var(--feeling) 14%, transparent) }
.others li { --icon-size: 1.3rem }
.tick { margin-left: auto }

@media (max-width: 72rem) {
  .call-sheet { gap: .25rem }
  header :global(.portrait) { width: 3rem }
  li { --icon-size: 1.3rem; flex-basis: auto; font-size: .75rem }
}
