<!doctype html>
<html lang="en">
<head>
  <meta charset="utf-8">
  <meta name="viewport" content="width=device-width, initial-scale=1">
  <title>The Bell Under the Lake</title>
  <meta name="description" content="Ping a drowned valley from a rowboat, and find its lost bell by the echoes.">
  %SCRIPTS%
  %STYLES%
</head>
<body></body>
</html>
