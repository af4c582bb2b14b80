<!doctype html>
<html lang="en">
<head>
  <meta charset="utf-8">
  <meta name="viewport" content="width=device-width, initial-scale=1">
  <title>A Billion Shrimp Rising</title>
  <meta name="description" content="How big is a billion? Zoom from one shrimp to trillions, and visit any one of them.">
  %SCRIPTS%
  %STYLES%
</head>
<body></body>
</html>
