.string {
  position: absolute;
  inset: 0;
  width: 100%;
  height: 100%;
  overflow: visible;
  fill: var(--firefly);
  animation: kindle 0.6s both;
}

line {
  stroke: var(--firefly);
  opacity: 0.45;
}

.found {
  --kite-width: clamp(2.8rem, 6.5vw, 5.2rem);

  z-index: 1;
  text-align: center;
  animation: kindle 0.6s both;
}

.found b {
  position: absolute;
  inset: auto 0 100%;
  line-height: 1.2;
}

b {
  color: var(--ink);
  font-weight: 600;
}

.misses { font-size: clamp(0.85rem, 3.6vw, 1rem) }
