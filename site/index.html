<!doctype html>
<html lang="en">
<head>
  <meta charset="utf-8">
  <meta name="viewport" content="width=device-width, initial-scale=1">
  <title>Plumb a Dinosaur’s Crest</title>
  <meta name="description" content="Fit air passages inside a duck-billed dinosaur’s crest until its honk matches the call of its herd.">
  %SCRIPTS%
  %STYLES%
</head>
<body></body>
</html>
