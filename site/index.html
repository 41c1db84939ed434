<!doctype html>
<html lang="en">
<head>
  <meta charset="utf-8">
  <meta name="viewport" content="width=device-width, initial-scale=1">
  <title>Gift Wrap a Giraffe</title>
  <meta name="description" content="A folding puzzle: one odd sheet of paper, a few slits, and a giraffe made of cubes.">
  <link rel="icon" href="/icon.svg">
  %SCRIPTS%
  %STYLES%
</head>
<body></body>
</html>
