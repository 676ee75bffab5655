h1 {
  position: relative;
  font-size: clamp(2.6rem, 7vw, 5rem);
  line-height: 1.05;
}

em {
  color: var(--lantern);
  white-space: nowrap;
}

.sky p {
  position: relative;
  max-width: 28rem;
  font-size: 1.15rem;
}

.flying {
  position: absolute;
  color: var(--lantern);
}

/* Each kite's string trails away toward the fields. */
.flying::after {
  content: "";
  position: absolute;
  top: 50%;
  left: 50%;
  width: 1px;
  height: 40vh;
  background: linear-gradient(rgb(255 196 107 / 0.4), transparent);
  transform-origin: top;
  rotate: var(--slant);
}

.first { top: 6%; left: 9%; --slant: -14deg }
.second { top: 52%; right: 11%; --slant: 32deg; color: #ff9d6b }
.third { top: -4%; right: 27%; --slant: -20deg; scale: 0.6; opacity: 0.7 }

@media (max-height: 32rem) {
  .third { display: none }
  .sky { padding-block: 0 3.5rem }
  .ground { padding-top: 0.8rem }
}
