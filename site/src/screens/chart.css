.sky { padding-block: 0 1rem }

figure {
  display: grid;
  gap: 0.8rem;
  width: min(100%, 48rem);
  margin: 0;
  padding: clamp(1.1rem, 3vw, 1.6rem) clamp(1.3rem, 4vw, 2.5rem);
  border: 1px solid var(--edge);
  border-radius: 1.2rem;
  background: var(--glass);
  backdrop-filter: blur(6px);
  animation: kindle 0.6s;
}

h2, h3 { font-size: clamp(1.3rem, 3vw, 1.8rem) }

.source { max-width: none }
.source .name { color: var(--ink) }
time { white-space: nowrap }

.axis {
  display: grid;
  grid-template-columns: 1fr auto 1fr;
  margin-top: -0.5rem;
  color: var(--soft-ink);
}

b {
  color: var(--ink);
  font-weight: 600;
}

.loudness { color: var(--loudness); text-align: left }
.timing { color: var(--timing); text-align: right }

.flute p {
  display: flex;
  justify-content: space-between;
  max-width: none;
  margin-bottom: 0.3rem;
  font-size: clamp(0.8rem, 3.4vw, 0.95rem);
}

/* The paler band in the middle is the range that counts as trusting both. */
.track {
  position: relative;
  height: clamp(4.2rem, 11vh, 5.6rem);
  border-radius: 0.4rem;
  background:
    linear-gradient(rgb(255 255 255 / 0.06) 0 0) center / 20% 100% no-repeat,
    linear-gradient(90deg, rgb(255 155 181 / 0.3), rgb(255 255 255 / 0.02), rgb(127 208 255 / 0.3));
}

.track > * {
  position: absolute;
  translate: -50% -50%;
}

i {
  width: 0.6rem;
  height: 0.6rem;
  border: 1px solid #0b1230;
  border-radius: 50%;
  background: var(--firefly);
}

.average {
  --kite-width: clamp(3.4rem, 8vw, 5rem);

  top: 50%;
  color: var(--lantern);
  animation: drift-from-middle 1.2s ease-out;
}

@keyframes drift-from-middle {
  from { left: 50% }
}

figcaption {
  color: var(--soft-ink);
  font-size: 0.85rem;
}

/* The combined chart leaves room for the top of the list of sets under it. */
.compact {
  gap: 0.45rem;
  padding: 0.7rem clamp(1.75rem, 4vw, 2.5rem);
}

.compact h3 { font-size: clamp(1.2rem, 3vw, 1.6rem) }
.compact .track { height: 4.2rem }
.compact .average { --kite-width: clamp(3.1rem, 7vw, 4.5rem) }
.compact .axis { margin-top: -0.2rem }

/* An unsettled row loses the clues' colors, but gets none that would look like a warning. */
.unsettled .track {
  outline: 1px dashed var(--soft-ink);
  background: linear-gradient(rgb(255 255 255 / 0.06) 0 0) center / 20% 100% no-repeat;
}

.unsettled .average { color: var(--soft-ink) }

/* It hangs from its own track, so that it can't be taken for the next row's. */
.flute .mark {
  width: fit-content;
  margin: 0 auto;
  padding-inline: 0.7rem;
  border-radius: 0 0 0.4rem 0.4rem;
  background: var(--soft-ink);
  color: #0b1230;
}

.reassurance { color: var(--ink) }

/* The band is outlined, and a line marks each end of its middle part. */
@media (forced-colors: active) {
  .track, .unsettled .track {
    forced-color-adjust: none;
    outline-width: 2px;
    background:
      linear-gradient(90deg, CanvasText 2px, color-mix(in srgb, CanvasText 10%, Canvas) 0 calc(100% - 2px), CanvasText 0)
      center / 20% 100% no-repeat;
  }

  .track { outline: 2px solid CanvasText }

  i {
    border-color: Canvas;
    background: CanvasText;
    scale: 1.2;
  }

  .flute .mark {
    background: Canvas;
    color: CanvasText;
  }
}
