<!doctype html>
<html lang="en">
<head>
  <meta charset="utf-8">
  <meta name="viewport" content="width=device-width, initial-scale=1">
  <title>Who Turns the Heel</title>
  <meta name="description" content="A game about a village sock workshop, in which each faster machine makes the remaining handwork the thing that matters.">
  <link rel="icon" href="/sock.svg">
  %SCRIPTS%
  %STYLES%
</head>
<body></body>
</html>
