@import "stet/look";

@palette { color: #6f86ff }

:root {
  --font-heading: "Iowan Old Style", "Palatino Linotype", Palatino, Georgia, serif;
  --font-size: 16px;
  --radius: 12px;

  --ink: #f4efe2;
  --soft-ink: #b4bdd9;
  --lantern: #ffc46b;
  --firefly: #c5f58a;
  --timing: #7fd0ff;
  --loudness: #ff9bb5;
  --glass: rgb(8 13 34 / 0.72);
  --edge: rgb(180 189 217 / 0.25);

  background: #060a18;
}

/* The scenery and each screen share one grid: a bar, a row that's empty unless it has a notice, the
   sky, the ground under the horizon, and a row that's empty unless it has a warning. */
.night {
  display: grid;
  grid-template: "bar" 3.5rem "notice" auto "sky" minmax(min-content, 1fr) "ground" minmax(15.5rem, auto) "warning" auto / 100%;
  min-height: 100dvh;
  overflow: clip;
  color: var(--ink);
  --ring: var(--lantern);
}

.sky {
  grid-area: sky;
  position: relative;
  min-height: 11rem;
}

.ground {
  grid-area: ground;
  position: relative;
  display: flex;
  flex-direction: column;
  align-items: center;
  justify-content: center;
  gap: 0.7rem;
  padding: 2rem 1rem 1rem;
  text-align: center;
}

.centered {
  display: flex;
  flex-direction: column;
  align-items: center;
  justify-content: center;
  gap: 1rem;
  padding: 0.5rem 1rem 5rem;
  text-align: center;
}

h1, h2, h3 {
  margin: 0;
  font-family: var(--font-heading);
  font-weight: 500;
  line-height: 1.15;
  text-wrap: balance;
}

h2 { font-size: clamp(1.5rem, 3.4vw, 2.1rem) }

/* A result takes the focus so that it's read out, and so that one more Enter can't dismiss it. */
h2:focus { outline: none }

/* Stet draws its own notices outside the night, where the background may be white. */
:where(.night) p {
  max-width: 40rem;
  margin: 0;
  color: var(--soft-ink);
  text-wrap: pretty;
}

button {
  min-height: 2.75rem;
  padding-inline: 1.3rem;
  border-radius: 2rem;
}

button:not(.primary, .ghost, .plain, .danger, .segmented *, [role=option]) {
  border: 1px solid var(--edge);
  background: rgb(52 68 128 / 0.55);

  &:hover { background: rgb(72 92 164 / 0.7) }
}

button.primary {
  background: var(--lantern);
  color: #2a1700;
  box-shadow: 0 0 1.5rem rgb(255 170 70 / 0.3);
}

dialog { background: #131c45 }

/* A listener's name is shown as it was typed, and may be too wide for a line. */
.name { white-space: pre-wrap }
.name, dialog h2 { overflow-wrap: anywhere }

.buttons {
  display: flex;
  flex-wrap: wrap;
  justify-content: center;
  gap: 0.6rem;
}

@media (prefers-reduced-motion: reduce) {
  *, ::before, ::after {
    animation: none !important;
    transition: none !important;
  }
}

@keyframes kindle {
  from { opacity: 0 }
}

.progress {
  font-size: 0.8rem;
  letter-spacing: 0.08em;
  text-transform: uppercase;
}

.prompt {
  display: grid;
  justify-items: center;
  gap: 0.4rem;
}

.prompt p { max-width: 48rem }

/* A phone on its side has the widest horizon, and little height to spare for words. */
@media (max-height: 32rem) {
  .night { grid-template-rows: 2.8rem auto minmax(min-content, 1fr) minmax(8.5rem, auto) auto }
  .sky { min-height: 8rem }
  .centered { gap: 0.5rem }

  .ground {
    flex-flow: row wrap;
    align-content: center;
    gap: 0.4rem 1rem;
    padding-block: 1.7rem 0.4rem;
    font-size: 0.9rem;
  }

  .progress {
    flex-basis: 100%;
    max-width: none;
  }

  .prompt { gap: 0.1rem }
  .prompt p { max-width: 27rem }
  h2 { font-size: 1.3rem }
}

/* High contrast drops gradients and repaints backgrounds, so each drawing opts out. Its color is
   mixed with the theme's text, which makes it pale on a dark theme and deep on a light one. */
@media (forced-colors: active) {
  :root {
    --ink: CanvasText;
    --soft-ink: CanvasText;
    --lantern: color-mix(in srgb, #ff8000 65%, CanvasText);
    --firefly: color-mix(in srgb, #00d000 65%, CanvasText);
    --timing: color-mix(in srgb, #0080ff 65%, CanvasText);
    --loudness: color-mix(in srgb, #ff0090 65%, CanvasText);
  }
}
