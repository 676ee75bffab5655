.bar {
  --volume-width: clamp(6.5rem, 20vw, 10rem);

  grid-area: bar;
  z-index: 1;
  display: flex;
  align-items: center;
  justify-content: space-between;
  gap: 1rem;
  padding-inline: 1rem;
}

h1 {
  font-size: 1.15rem;
  letter-spacing: 0;
  color: var(--soft-ink);
}
