<!doctype html>
<html lang="en">
<head>
  <meta charset="utf-8">
  <meta name="viewport" content="width=device-width, initial-scale=1">
  <title>Crack the Clock Face</title>
  <meta name="description" content="Crack a clock face so that every shard adds up to the same total.">
  %SCRIPTS%
  %STYLES%
</head>
<body></body>
</html>
