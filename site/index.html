<!doctype html>
<html lang="en">
<head>
  <meta charset="utf-8">
  <meta name="viewport" content="width=device-width, initial-scale=1">
  <title>The Cord Jams the Gates</title>
  <meta name="description" content="A maze that rearranges at every bell. Trail a cord to wedge its gates open, and find the center.">
  <link rel="icon" href="/icon.svg">
  %SCRIPTS%
  %STYLES%
</head>
<body></body>
</html>
