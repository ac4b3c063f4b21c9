<!doctype html>
<html lang="en">
<head>
  <meta charset="utf-8">
  <meta name="viewport" content="width=device-width, initial-scale=1">
  <title>Carve It to Float</title>
  <meta name="description" content="Slice a block of ice so that it rolls over in brine and floats with its cherry on top.">
  <link rel="icon" href="/cherry.svg">
  %SCRIPTS%
  %STYLES%
</head>
<body></body>
</html>
