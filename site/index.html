<!doctype html>
<html lang="en">
<head>
  <meta charset="utf-8">
  <meta name="viewport" content="width=device-width, initial-scale=1">
  <meta name="description" content="Place islands in a circling sea, and bend its currents to carry their bottled letters.">
  <title>Post by Ocean Current</title>
  %SCRIPTS%
  %STYLES%
</head>
<body></body>
</html>
