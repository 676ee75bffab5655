.choices {
  display: flex;
  justify-content: center;
  gap: 1rem;
  width: min(100%, 58rem);
}

.choice {
  flex: 1;
  display: grid;
  grid-template-rows: auto auto 1fr auto;
  justify-items: center;
  align-items: start;
  gap: 0.5rem;
  padding: 1.5rem 1.3rem;
  border: 1px solid var(--edge);
  border-radius: 1.2rem;
  background: var(--glass);
  backdrop-filter: blur(6px);
  color: var(--lantern);
  text-align: center;
  white-space: normal;
  transition: border-color 0.2s, translate 0.2s;
}

.choice:hover {
  border-color: currentColor;
  translate: 0 -0.25rem;
}

.choice.practice { color: var(--firefly) }
.choice.crosswind { color: var(--timing) }

strong {
  font: 500 1.6rem var(--font-heading);
  color: var(--ink);
}

span { color: var(--soft-ink) }

small {
  color: inherit;
  font-size: 0.9rem;
}

@media (max-width: 40rem) {
  .choices { flex-direction: column; gap: 0.6rem }

  .choice {
    flex: none;
    grid-template: auto auto auto / auto 1fr;
    justify-items: start;
    gap: 0.1rem 1rem;
    padding: 0.8rem 1rem;
    text-align: start;
    font-size: 0.9rem;
  }

  .choice :global(.kite) {
    grid-row: span 3;
    align-self: center;
  }

  strong { font-size: 1.3rem }
}

.playing .name { color: var(--ink) }

@media (max-width: 40rem) {
  .sky { padding-bottom: 4rem }
  .ground { padding-top: 1.2rem }
}

/* On a phone on its side, the choices make room for the listener's name and buttons. */
@media (max-height: 32rem) {
  .sky { padding-block: 0 3.5rem }
  .ground { padding-top: 0.8rem }
  .playing { flex-basis: 100%; max-width: none }

  .choice {
    grid-template: auto 1fr auto / auto;
    gap: 0.2rem;
    padding: 0.6rem 0.8rem;
    font-size: 0.9rem;
  }

  .choice :global(.kite) { display: none }

  strong { font-size: 1.3rem }
  small { font-size: 0.8rem }
}
