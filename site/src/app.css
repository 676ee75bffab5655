.bar {
  --volume-width: clamp(6.5rem, 20vw, 10rem);

  grid-area: bar;
  z-index: 1;
  display: flex;
  align-items: center;
  justify-content: space-between;
  gap: 1rem;
  padding-inline: 1rem;
}

h1 {
  font-size: 1.15rem;
  letter-spacing: 0;
  color: var(--soft-ink);
}

.removed {
  grid-area: notice;
  z-index: 1;
  max-width: none;
  margin-bottom: 0.3rem;
  padding: 0.15rem 1rem;
  border-block: 1px solid var(--lantern);
  background: #0d1538;
  color: var(--lantern);
  font-size: 0.9rem;
  text-align: center;
}

/* It has a row of its own, so that it covers no button, and stays in sight on a long page. */
.unsaved {
  grid-area: warning;
  position: sticky;
  bottom: 0;
  z-index: 3;
  display: flex;
  align-items: center;
  justify-content: center;
  gap: 1rem;
  padding: 0.2rem 1rem;
  border-top: 1px solid var(--lantern);
  background: #0d1538;
}

.unsaved p { color: var(--lantern) }
.unsaved button { flex: none }

/* It lies over the sky, so that nothing moves when it comes or goes. */
.sound-off {
  grid-area: sky;
  z-index: 2;
  place-self: start center;
  padding: 0.3rem 0.9rem;
  border: 1px solid var(--lantern);
  border-radius: 2rem;
  background: #0d1538;
  color: var(--lantern);
  pointer-events: none;
}

@media (max-height: 32rem) and (min-width: 44rem) {
  .sound-off {
    grid-area: bar;
    align-self: center;
  }
}
