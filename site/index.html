<!doctype html>
<html lang="en">
<head>
  <meta charset="utf-8">
  <meta name="viewport" content="width=device-width, initial-scale=1">
  <title>Only When They Move</title>
  <meta name="description" content="A game of camouflage. Mossy figures exist only while they move, so paint them after they freeze.">
  <meta name="theme-color" content="#09120c">
  <link rel="icon" href="/icon.svg" type="image/svg+xml">
  %SCRIPTS%
  %STYLES%
</head>
<body></body>
</html>
