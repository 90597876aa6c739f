<!doctype html>
<html lang="en">
<head>
  <meta charset="utf-8">
  <meta name="viewport" content="width=device-width, initial-scale=1">
  <title>One Barrel for Every Chime</title>
  <meta name="description" content="Write a clock's chimes, and hear them overlapped on one small pinned barrel.">
  <link rel="icon" href="/bell.svg">
  %SCRIPTS%
  %STYLES%
</head>
<body></body>
</html>
