<!doctype html>
<html lang="en">
<head>
  <meta charset="utf-8">
  <meta name="viewport" content="width=device-width, initial-scale=1">
  <meta name="description" content="Choose when a hare turns white, through an autumn of snow, thaws and hawks.">
  <meta name="theme-color" content="#171d26">
  <link rel="icon" href="/icon.svg">
  <title>The Changing Coat</title>
  %SCRIPTS%
  %STYLES%
</head>
<body></body>
</html>
