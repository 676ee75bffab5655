@media (any-pointer: coarse) {
  .without-touch { display: none }
}

@media not (any-pointer: coarse) {
  .with-touch { display: none }
}
