.steering {
  cursor: crosshair;
  user-select: none;
}
