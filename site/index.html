<!doctype html>
<html lang="en" class="dark">
<head>
  <meta charset="utf-8">
  <meta name="viewport" content="width=device-width, initial-scale=1">
  <meta name="description" content="Draw a few guides, and rows of paper fringe spread from them to make a Junkanoo costume.">
  <title>Rows of Paper Fringe</title>
  %SCRIPTS%
  %STYLES%
</head>
<body></body>
</html>
