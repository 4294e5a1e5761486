<!doctype html>
<html lang="en">
<head>
  <meta charset="utf-8">
  <meta name="viewport" content="width=device-width, initial-scale=1">
  <title>Point Back to the Cellar</title>
  <meta name="description" content="Ride through a cave with no map, then point to where you came in.">
  %SCRIPTS%
  %STYLES%
</head>
<body></body>
</html>
