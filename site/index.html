<!doctype html>
<html lang="en" class="dark">
<head>
  <meta charset="utf-8">
  <meta name="viewport" content="width=device-width, initial-scale=1">
  <title>Bringing the Boat Alongside</title>
  <meta name="description" content="Berth a single-engine escort boat, and let wind and ropes do the turning.">
  %SCRIPTS%
  %STYLES%
</head>
<body></body>
</html>
