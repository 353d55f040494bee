<!doctype html>
<html lang="en">
<head>
  <meta charset="utf-8">
  <meta name="viewport" content="width=device-width, initial-scale=1">
  <meta name="description" content="Log trays of drill core, and see where water might enter the hole.">
  <link rel="icon" href="/icon.svg">
  <title>Rock Core Logger</title>
  %SCRIPTS%
  %STYLES%
</head>
<body></body>
</html>
