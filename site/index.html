<!doctype html>
<html lang="en" class="dark">
<head>
  <meta charset="utf-8">
  <meta name="viewport" content="width=device-width, initial-scale=1">
  <title>For Those Just Joining Us</title>
  <meta name="description" content="Tell a branching tale on a street corner, to a crowd who all arrived at different points.">
  %SCRIPTS%
  %STYLES%
</head>
<body></body>
</html>
