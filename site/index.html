<!doctype html>
<html lang="en">
<head>
  <meta charset="utf-8">
  <meta name="viewport" content="width=device-width, initial-scale=1">
  <title>Why the Menu Hides</title>
  <meta name="description" content="Tilt a small web page into layers, and see why no z-index can lift a menu out of its parent’s stacking context.">
  <link rel="icon" href="/icon.svg">
  %SCRIPTS%
  %STYLES%
</head>
<body></body>
</html>
