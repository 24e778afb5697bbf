<!doctype html>
<html lang="en">
<head>
  <meta charset="utf-8">
  <meta name="viewport" content="width=device-width, initial-scale=1">
  <meta name="description" content="Unravel your own flying carpet for power, and time each pull to suit the sky ahead.">
  <meta name="theme-color" content="#171029">
  <title>Flying on Loose Threads</title>
  %SCRIPTS%
  %STYLES%
</head>
<body></body>
</html>
