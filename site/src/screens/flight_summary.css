.sky { container-type: size }

.string {
  position: absolute;
  inset: 0;
  width: 100%;
  height: 100%;
  overflow: visible;
  fill: var(--firefly);
  animation: kindle 0.6s both;
}

line {
  stroke: var(--firefly);
  opacity: 0.45;
}

/* The rows are 19% of the sky apart, and a kite and its score have to fit in one as it sways. */
.found {
  --kite-width: min(clamp(2.8rem, 6.5vw, 5.2rem), 19cqh - 1.3rem);

  z-index: 1;
  animation: kindle 0.6s both;
}

.found b {
  position: absolute;
  inset: auto auto 107% 50%;
  translate: -50%;
  padding-inline: 0.3rem;
  border-radius: 1rem;
  background: #0d1538;
  line-height: 1.2;
}

/* A low, wide sky has room for the scores only beside their kites. */
@container (max-height: 18rem) and (min-width: 30rem) {
  .found { --kite-width: 21cqh }

  .found b {
    inset: 50% auto auto 107%;
    translate: 0 -50%;
  }

  .found.left b { inset-inline: auto 107% }
}

b {
  color: var(--ink);
  font-weight: 600;
}

.misses { font-size: clamp(0.85rem, 3.6vw, 1rem) }

@media (forced-colors: active) {
  line {
    stroke-width: 2;
    opacity: 1;
  }

  circle {
    r: 6px;
    stroke: Canvas;
  }
}
