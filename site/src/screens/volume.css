.volume {
  display: flex;
  align-items: center;
  gap: 0.6rem;
  width: var(--volume-width, 18rem);
  color: var(--soft-ink);
}

input {
  flex: 1;
  min-width: 0;
  accent-color: var(--lantern);
}
