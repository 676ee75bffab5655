.listener {
  position: absolute;
  bottom: 0;
  left: 50%;
  width: clamp(3.2rem, 6vw, 4.6rem);
  translate: -50%;
  overflow: visible;
  pointer-events: none;
}

.body { fill: #04071a }
.hat { fill: #b9ad8c }

.earpieces {
  stroke: var(--firefly);
  stroke-width: 3.5;
  stroke-linecap: round;
}

.arm {
  transform-origin: 0 -44px;
  transition: rotate 80ms linear;
}

.arm path {
  stroke: #04071a;
  stroke-width: 4;
  stroke-linecap: round;
}

.arm circle { fill: var(--firefly) }

@media (forced-colors: active) {
  .body, .hat { fill: CanvasText }
  .arm path { stroke: CanvasText }
}
