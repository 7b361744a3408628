<!doctype html>
<html lang="en">
<head>
  <meta charset="utf-8">
  <meta name="viewport" content="width=device-width, initial-scale=1">
  <title>Where the Chalk Marks Meet</title>
  <meta name="description" content="Size up a still train of gears and belts, and guess where one turn of the crank will take a chalked tooth.">
  <meta name="theme-color" content="#2e1d12">
  <link rel="icon" href="/icon.svg">
  %SCRIPTS%
  %STYLES%
</head>
<body></body>
</html>
