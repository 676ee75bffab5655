.sky {
  gap: 0.6rem;
  padding-block: 0 0.5rem;
}

/* The list starts high up, so that its first set is in sight. */
.ground {
  justify-content: start;
  padding-top: 0.7rem;
}

/* The margin keeps a long name off the moon. */
h2 { margin-inline: calc(5vw + 2.5rem) }

.combined {
  display: grid;
  place-items: start center;
  width: 100%;
}

.combined p { align-self: center }

/* There's room for the tallest chart, so that a tick doesn't move the rows under the pointer. */
.steady { min-height: 28rem }

@media (max-width: 22rem) {
  .steady { min-height: 30rem }
}

.sets {
  --background: #0b1230;
  --border: var(--edge);
  --muted-foreground: var(--soft-ink);

  display: grid;
  grid-template-columns: 100%;
  gap: 0.7rem;
  width: min(100%, 48rem);
  padding: 0.6rem clamp(0.8rem, 3vw, 1.3rem);
  border: 1px solid var(--edge);
  border-radius: 1.2rem;
  background: var(--background);
}

.sets p { max-width: none }

.sets :global(tr) { --row-background: var(--background) }
.sets :global(th) { background: var(--background) }

@media (max-width: 40rem) {
  .ground { padding-inline: 0.5rem }

  .buttons button {
    padding-inline: 0.9rem;
    font-size: 0.9rem;
  }

  .sets :global(:is(th, td)) {
    min-width: 0;
    padding-inline: 0.35rem;
    font-size: 0.85rem;
    white-space: normal;
  }

  .sets button {
    height: auto;
    padding-inline: 0.6rem;
    border-radius: 0.8rem;
    font-size: inherit;
    white-space: normal;
  }

  label { font-size: inherit }
}

@media (max-height: 32rem) {
  .ground { justify-content: center }
}
