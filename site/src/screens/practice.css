.readings {
  font-size: clamp(1rem, 2.4vw, 1.15rem);
  font-variant-numeric: tabular-nums;
}

.timing { color: var(--timing) }
.loudness { color: var(--loudness) }

.segmented {
  border-radius: 2rem;
  background: #1b2550;
}

.segmented button {
  min-height: 2.3rem;
  padding-inline: clamp(0.45rem, 2vw, 1rem);
  border-radius: 2rem;
  color: var(--soft-ink);
  font-size: clamp(0.75rem, 3.3vw, 0.95rem);
}

.segmented button[aria-pressed="true"] {
  background: var(--ink);
  color: #0b1230;
}

/* A low sky only just fits the kite, both labels and the listener, one above the other. */
@media (max-height: 32rem) {
  .rig {
    position: absolute;
    inset: -13% 0 13%;
    pointer-events: none;
  }

  .steered {
    --kite-width: 3.2rem;

    margin-bottom: 0.6rem;
  }
}

@media (forced-colors: active) {
  .segmented button[aria-pressed="true"] {
    background: Highlight;
    color: HighlightText;
  }
}
