<!doctype html>
<html lang="en">
<head>
  <meta charset="utf-8">
  <meta name="viewport" content="width=device-width, initial-scale=1">
  <title>Words Poured Into a Cat</title>
  <meta name="description" content="Pack the words of two texts into a silhouette, and see which are shared.">
  %SCRIPTS%
  %STYLES%
</head>
<body></body>
</html>
