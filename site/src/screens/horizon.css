.horizon {
  container-type: inline-size;
  z-index: 1;
  cursor: crosshair;
  touch-action: none;
  user-select: none;
  outline: none;
}

.horizon[aria-readonly="true"] { cursor: default }

.beam {
  position: absolute;
  inset-block: 0;
  width: 5rem;
  translate: -50%;
  background:
    linear-gradient(var(--firefly), var(--firefly)) center / 2px 100% no-repeat,
    linear-gradient(90deg, transparent, rgb(197 245 138 / 0.16), transparent);
  mask-image: linear-gradient(transparent, black 85%);
  transition: left 50ms linear;
}

/* The beam shows the focus, since a ring round the whole sky would spoil the night. */
.horizon:focus-visible .beam { background-size: 4px 100%, auto }

/* The ruler belongs to the sky but hangs over the ground, where a press is no answer. */
.ruler { pointer-events: none }

.ruler span {
  position: absolute;
  top: 100%;
  padding-top: 0.6rem;
  translate: -50%;
  background: linear-gradient(var(--soft-ink), var(--soft-ink)) top / 1px 0.45rem no-repeat;
  min-width: 3px;
  color: var(--soft-ink);
  font-size: 0.75rem;
  line-height: 1.2;
}

.aloft {
  position: absolute;
  translate: -50% 50%;
  color: var(--lantern);
  pointer-events: none;
}

@media (forced-colors: active) {
  .beam, .horizon:focus-visible .beam {
    forced-color-adjust: none;
    width: 3px;
    background: CanvasText;
    mask-image: none;
  }

  .horizon:focus-visible .beam { width: 5px }

  .ruler span {
    forced-color-adjust: none;
    background-size: 2px 0.45rem;
  }
}
