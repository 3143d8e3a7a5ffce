<!doctype html>
<html lang="en">
<head>
  <meta charset="utf-8">
  <meta name="viewport" content="width=device-width, initial-scale=1">
  <title>Every Landing Cracks It</title>
  <meta name="description" content="A one-button game. A fox fetches her cubs across a thawing river, and every landing splits the ice.">
  <meta name="theme-color" content="#0d1d33">
  <link rel="icon" href="/icon.svg">
  %SCRIPTS%
  %STYLES%
</head>
<body></body>
</html>
