@media (hover: none) {
  .for-mouse { display: none }
}

@media (hover: hover) {
  .for-finger { display: none }
}

/* A laptop with a touch screen gets the mouse's hint, but its finger still needs the button. */
@media not (any-pointer: coarse) {
  .touch-answer { display: none }
}
