<!doctype html>
<html lang="en">
<head>
  <meta charset="utf-8">
  <meta name="viewport" content="width=device-width, initial-scale=1">
  <title>Sidewinder Steps</title>
  <meta name="description" content="A puzzle: flip a snake over hot stones, and herd beetles into their burrows.">
  <meta name="theme-color" content="#2b1a20">
  <link rel="icon" href="/icon.svg">
  %SCRIPTS%
  %STYLES%
</head>
<body></body>
</html>
