<!doctype html>
<html lang="en">
<head>
  <meta charset="utf-8">
  <meta name="viewport" content="width=device-width, initial-scale=1">
  <title>The Covered Loom</title>
  <meta name="description" content="Work out how a covered loom is strung from the rows it weaves, and mend a robe with it.">
  <meta name="theme-color" content="#1b1722">
  <link rel="icon" href="/icon.svg">
  %SCRIPTS%
  %STYLES%
</head>
<body></body>
</html>
