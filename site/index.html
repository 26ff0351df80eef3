<!doctype html>
<html lang="en">
<head>
  <meta charset="utf-8">
  <meta name="viewport" content="width=device-width, initial-scale=1">
  <title>Borrowed Track</title>
  <meta name="description" content="A puzzle in which a little train borrows its rails from a sliding landscape.">
  <meta name="theme-color" content="#1c3a33">
  <link rel="icon" href="/icon.svg">
  %SCRIPTS%
  %STYLES%
</head>
<body></body>
</html>
