<!doctype html>
<html lang="en">
<head>
  <meta charset="utf-8">
  <meta name="viewport" content="width=device-width, initial-scale=1">
  <title>One Battery, Enormous Box</title>
  <meta name="description" content="Tilt a sealed carton on four scales, map the partitions inside, and slide its one tiny battery out.">
  <link rel="icon" href="/icon.svg">
  %SCRIPTS%
  %STYLES%
</head>
<body></body>
</html>
