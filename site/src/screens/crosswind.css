.pointed {
  position: absolute;
  inset-block: 18% 0;
  translate: -50%;
  background: linear-gradient(var(--firefly), var(--firefly)) bottom / 2px calc(100% - 1.6rem) no-repeat;
  color: var(--firefly);
  font-size: 0.9rem;
}

@media (max-height: 32rem) {
  .pointed { top: 6% }
}

@media (forced-colors: active) {
  .pointed {
    forced-color-adjust: none;
    background-size: 3px calc(100% - 1.6rem);
  }
}
