.who {
  display: flex;
  flex-wrap: wrap;
  align-items: center;
  justify-content: center;
  gap: 0.3rem 0.7rem;
  max-width: 100%;
}

/* A long name takes a second line, so that none of it is cut off. */
.chosen {
  justify-content: space-between;
  min-width: 9rem;
  max-width: 100%;
  height: auto;
}

.changes { display: flex }
.changes button { padding-inline: 0.8rem }

.refusal {
  flex-basis: 100%;
  max-width: none;
  color: var(--lantern);
}
