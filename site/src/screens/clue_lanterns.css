.clue {
  display: flex;
  flex-direction: column;
  align-items: center;
  gap: 0.4rem;
  font-size: 0.9rem;
  animation: kindle 0.5s both;
}

/* One label is above and one below, so both can be read when the lanterns meet. */
.clue.timing {
  flex-direction: column-reverse;
  margin-bottom: 0.9rem;
  color: var(--timing);
}

.clue.loudness {
  margin-bottom: -0.9rem;
  color: var(--loudness);
}

i {
  width: 1.7rem;
  height: 2.2rem;
  border-block: 3px solid rgb(0 0 0 / 0.4);
  border-radius: 45%;
  background: radial-gradient(white 5%, currentColor 65%);
  box-shadow: 0 0 2rem 0.3rem color-mix(in srgb, currentColor 70%, transparent);
}

/* Near either end of the sky, a label slides in from its lantern just far enough to stay whole. */
span {
  translate: clamp(50% + 2px - var(--across), 0px, 100cqw - var(--across) - 50% - 2px);
  padding-inline: 0.5rem;
  border-radius: 1rem;
  background: #0d1538;
}

@media (max-height: 32rem) {
  i {
    width: 1.3rem;
    height: 1.6rem;
  }
}

@media (forced-colors: active) {
  i {
    forced-color-adjust: none;
    border-color: CanvasText;
    box-shadow: none;
  }

  .timing i { background: var(--timing) }
  .loudness i { background: var(--loudness) }
}
