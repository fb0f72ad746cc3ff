<!doctype html>
<html lang="en">
<head>
  <meta charset="utf-8">
  <meta name="viewport" content="width=device-width, initial-scale=1">
  <title>Market Day</title>
  <meta name="description" content="Choose which lessons to download in town, so there is enough to study until the next trip.">
  <link rel="icon" href="icon.png">
  %SCRIPTS%
  %STYLES%
</head>
<body></body>
</html>
