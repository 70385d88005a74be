<!doctype html>
<html lang="en">
<head>
  <meta charset="utf-8">
  <meta name="viewport" content="width=device-width, initial-scale=1">
  <meta name="theme-color" content="#07080f">
  <meta name="description" content="Find the flaws in a shining honeycomb of magnetic spikes.">
  <link rel="icon" href="/icon.svg" type="image/svg+xml">
  <title>The Spike With Five Neighbors</title>
  %SCRIPTS%
  %STYLES%
</head>
<body></body>
</html>
