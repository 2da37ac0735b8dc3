<!doctype html>
<html lang="en">
<head>
  <meta charset="utf-8">
  <meta name="viewport" content="width=device-width, initial-scale=1">
  <title>Breath Under the Dome</title>
  <meta name="description" content="A word game for four singers, which becomes a piece of choral music as you play.">
  <meta name="theme-color" content="#0c0b16">
  <link rel="icon" href="icon.svg">
  %SCRIPTS%
  %STYLES%
</head>
<body></body>
</html>
