<!doctype html>
<html lang="en">
<head>
  <meta charset="utf-8">
  <meta name="viewport" content="width=device-width, initial-scale=1">
  <title>Same Burrow or Mirror</title>
  <meta name="description" content="Compare plaster casts of badger burrows, and measure how many degrees a second your mind can turn them.">
  %SCRIPTS%
  %STYLES%
</head>
<body></body>
</html>
