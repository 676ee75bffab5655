<!doctype html>
<html lang="en">
<head>
  <meta charset="utf-8">
  <meta name="viewport" content="width=device-width, initial-scale=1">
  <meta name="description" content="Point to humming flute kites in a night sky, and find out how your ears weigh timing against loudness.">
  <meta name="theme-color" content="#070b1f">
  <title>Find the Kite by Ear</title>
  <link rel="icon" href="/icon.svg">
  %SCRIPTS%
  %STYLES%
</head>
<body></body>
</html>
