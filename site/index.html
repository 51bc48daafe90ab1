<!doctype html>
<html lang="en">
<head>
  <meta charset="utf-8">
  <meta name="viewport" content="width=device-width, initial-scale=1">
  <title>Let Me Finish</title>
  <meta name="description" content="A bassoon and a clarinet are quarreling. Hold one back until their clashes turn into harmony.">
  %SCRIPTS%
  %STYLES%
</head>
<body></body>
</html>
