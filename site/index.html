<!doctype html>
<html lang="en">
<head>
  <meta charset="utf-8">
  <meta name="viewport" content="width=device-width, initial-scale=1">
  <title>Corner by Corner</title>
  <meta name="description" content="Laps of a racing circuit aligned by distance, showing where time is gained and which corners reward more than one way through.">
  %SCRIPTS%
  %STYLES%
</head>
<body></body>
</html>
