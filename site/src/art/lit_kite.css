.kite {
  display: block;
  width: var(--kite-width, clamp(4.2rem, 9vw, 7.5rem));
  overflow: visible;
  filter: drop-shadow(0 0 1rem color-mix(in srgb, currentColor 65%, transparent));
  animation: sway 3.4s ease-in-out infinite alternate;
}

.kite.high {
  scale: 0.72;
  animation-duration: 2.1s;
}

@keyframes sway {
  from { rotate: -5deg }
  to { rotate: 5deg }
}

.paper { fill: currentColor }
.tail { opacity: 0.75 }
.lantern { fill: #fff4d6 }

.bamboo {
  fill: none;
  stroke: rgb(70 25 10 / 0.45);
}

.cord { stroke: currentColor }

.pipe {
  stroke: #fff1d0;
  stroke-linecap: round;
}

@media (forced-colors: active) {
  .kite {
    forced-color-adjust: none;
    color: var(--lantern);
    filter: none;
  }

  .tail { opacity: 1 }
  .lantern { fill: currentColor }
  .pipe { stroke: currentColor }
  .bamboo { stroke: Canvas }
}
