<!doctype html>
<html lang="en">
<head>
  <meta charset="utf-8">
  <meta name="viewport" content="width=device-width, initial-scale=1">
  <title>Whoever Gets the Pudding</title>
  <meta name="description" content="A cross-stitched puzzle about lunch, good manners and empty chairs.">
  %SCRIPTS%
  %STYLES%
</head>
<body></body>
</html>
