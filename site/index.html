<!doctype html>
<html lang="en">
<head>
  <meta charset="utf-8">
  <meta name="viewport" content="width=device-width, initial-scale=1">
  <title>Tops from the Lathe</title>
  <meta name="description" content="Turn a spinning top on a little lathe, pull its string, and see whether it sleeps, wanders or turns over.">
  <meta name="color-scheme" content="dark">
  %SCRIPTS%
  %STYLES%
</head>
<body></body>
</html>
