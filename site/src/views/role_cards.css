.role-cards { display: grid; grid-template-columns: repeat(4, minmax(0, 1fr)); gap: .5rem }

.role-card {
  display: flex;
  flex-direction: column;
  padding: .55rem .65rem;
  border-top: 3px solid var(--feeling);
  border-radius: .5rem;
  background: var(--card);
}

@media (max-width: 46rem) {
  .role-cards { grid-template-columns: repeat(2, minmax(0, 1fr)) }
}

/* Only enlarged text makes a phone this narrow. */
@media (max-width: 19rem) {
  .role-cards { grid-template-columns: minmax(0, 1fr) }
}
