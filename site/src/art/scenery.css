.heavens {
  grid-area: bar / bar / sky / sky;
  position: relative;
  overflow: hidden;
  background:
    radial-gradient(70% 45% at 50% 100%, rgb(122 104 160 / 0.45), transparent),
    linear-gradient(#060a1c, #0e1740 55%, #24346b);
}

svg { position: absolute }

.stars {
  width: max(100%, 70rem);
  height: 100%;
  fill: #dfe6ff;
  opacity: 0.65;
  mask-image: linear-gradient(black 45%, transparent 95%);
}

.twinkling { animation: twinkle 3s ease-in-out infinite alternate }

@keyframes twinkle {
  to { opacity: 0.15 }
}

.moon {
  top: 4.5rem;
  right: 5%;
  width: clamp(1.8rem, 4vw, 3rem);
  fill: #f3edd3;
  filter: drop-shadow(0 0 0.8rem rgb(243 237 211 / 0.6));
}

.hills {
  bottom: 0;
  width: 100%;
  height: clamp(3rem, 12vw, 26%);
}

.far { fill: #17224f }
.near { fill: #0c1434 }

.paddies {
  grid-area: ground;
  position: relative;
  border-top: 3px solid #060b1c;
  background: linear-gradient(#222f60, #0e1738 35%, #060a18);
}

.paddies svg {
  width: 100%;
  height: 100%;
}

.reflection {
  fill: #0c1434;
  opacity: 0.5;
}

.dike {
  fill: none;
  stroke: #060b1c;
  opacity: 0.6;
}

.paddies .rice {
  bottom: 0;
  height: 6rem;
  fill: none;
  stroke: #12303a;
  stroke-width: 3;
  stroke-linecap: round;
  mask-image: linear-gradient(90deg, black 12%, rgb(0 0 0 / 0.25) 35% 65%, black 88%);
}

/* These would keep their night colors, and hide what's drawn over them. */
@media (forced-colors: active) {
  svg { display: none }
}
