.lines {
  position: absolute;
  inset: 0;
  width: 100%;
  height: 100%;
  pointer-events: none;
}

polyline {
  fill: none;
  stroke-linejoin: round;
  vector-effect: non-scaling-stroke;
}

.pointed {
  stroke: var(--firefly);
  stroke-width: 2.5;
}

.flown {
  stroke: var(--lantern);
  opacity: 0.6;
  animation: kindle 0.9s both;
}

.gap {
  fill: rgb(255 255 255 / 0.07);
  animation: kindle 0.9s both;
}

i {
  display: block;
  width: 0.65rem;
  height: 0.65rem;
  border-radius: 45%;
  background: currentColor;
  box-shadow: 0 0 0.9rem 0.15rem currentColor;
}

.firefly { color: var(--firefly) }
.found i { scale: 1.5 }

.lantern { animation: kindle 0.35s both }

.lantern i {
  height: 0.9rem;
  background: radial-gradient(white 10%, currentColor 70%);
}

.lantern.first i { scale: 1.7 }

.revealed { animation: kindle 0.6s 0.55s both }

/* The words go above the end's line and below the start's, where no trail can cross them. */
.moment {
  position: absolute;
  inset-inline: 0;
  display: flex;
  justify-content: space-between;
  border: 0 dashed var(--edge);
  font-size: 0.8rem;
  line-height: 1.4;
  white-space: nowrap;
  pointer-events: none;
  animation: kindle 0.9s both;
}

.mirrored { flex-direction: row-reverse }
.end { padding: 0 0.4rem 0.45rem; border-bottom-width: 1px }
.start { padding: 0.8rem 0.4rem 0; border-top-width: 1px }

span {
  display: flex;
  align-items: center;
  gap: 0.3rem;
  padding-inline: 0.45rem;
  border-radius: 1rem;
  background: #0d1538;
}

.yours { color: var(--firefly) }

.yours::before {
  content: "";
  width: 0.8rem;
  height: 2.5px;
  background: currentColor;
}

/* The kite's trail is dashed, so that it doesn't take color to tell the two apart. */
@media (forced-colors: active) {
  i, .yours::before {
    forced-color-adjust: none;
    box-shadow: 0 0 0 1px Canvas;
  }

  .lantern i { background: var(--lantern) }
  .firefly i, .yours::before { background: var(--firefly) }
  .pointed { stroke-width: 3 }

  .flown {
    stroke-width: 3;
    stroke-dasharray: 4 3;
    opacity: 1;
  }

  .gap { fill: color-mix(in srgb, CanvasText 10%, transparent) }
}
