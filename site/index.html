<!doctype html>
<html lang="en">
<head>
  <meta charset="utf-8">
  <meta name="viewport" content="width=device-width, initial-scale=1">
  <title>Three Buckets of Glaze</title>
  <meta name="description" content="Fire test tiles to map an invented glaze, and find the blend that made one beautiful bowl.">
  <meta name="theme-color" content="#1c1612">
  <link rel="icon" href="icon.svg">
  %SCRIPTS%
  %STYLES%
</head>
<body></body>
</html>
