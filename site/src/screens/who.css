.who {
  display: flex;
  flex-wrap: wrap;
  align-items: center;
  justify-content: center;
  gap: 0.4rem 0.6rem;
  max-width: 100%;
}

/* A long name takes a second line, so that none of it is cut off. */
.chosen {
  justify-content: space-between;
  min-width: 9rem;
  max-width: 100%;
  height: auto;
}

.who :global([role=listbox]) {
  border: 1px solid var(--edge);
  background: #131c45;
}

.option {
  padding-inline: 0.8rem;
  border-radius: 0.5rem;
}

.option:focus { background: rgb(72 92 164 / 0.7) }

.changes {
  display: flex;
  gap: 0.3rem;
}

.changes button { padding-inline: 0.8rem }

.refusal {
  max-width: none;
  color: var(--lantern);
}

@media (min-width: 40rem) {
  .who { flex-wrap: nowrap }
  .who > span { white-space: nowrap }
  .chosen { flex-shrink: 1 }
}

@media (max-height: 32rem) {
  .who, .refusal { flex-basis: 100% }
}
