<!doctype html>
<html lang="en">
<head>
  <meta charset="utf-8">
  <meta name="viewport" content="width=device-width, initial-scale=1">
  <title>Turns of Copper Wire</title>
  <meta name="description" content="A logic puzzle: draw one self-crossing wire whose laps around each cell match the numbers.">
  <meta name="theme-color" content="#15110e">
  <link rel="icon" href="icon.svg">
  %SCRIPTS%
  %STYLES%
</head>
<body></body>
</html>
