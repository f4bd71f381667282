<!doctype html>
<html lang="en">
<head>
  <meta charset="utf-8">
  <meta name="viewport" content="width=device-width, initial-scale=1">
  <title>Paper Crane for Site Plans</title>
  <meta name="description" content="Make a scale cut-out of your mobile crane to slide over a printed site drawing.">
  <link rel="icon" href="/crane.svg">
  %SCRIPTS%
  %STYLES%
</head>
<body></body>
</html>
