.sky {
  gap: 0.6rem;
  padding-block: 0 1rem;
}

.combined {
  display: grid;
  place-items: center;
  width: 100%;
}

/* The table takes its colors from these variables. */
.sets {
  --background: #0b1230;
  --border: var(--edge);
  --muted: #17224f;
  --accent: #17224f;
  --muted-foreground: var(--soft-ink);

  display: grid;
  grid-template-columns: 100%;
  gap: 0.7rem;
  width: min(100%, 48rem);
  padding: 1rem 1.3rem;
  border: 1px solid var(--edge);
  border-radius: 1.2rem;
  background: var(--background);
}

.sets p { max-width: none }

label { white-space: nowrap }
