<!doctype html>
<html lang="en">
<head>
  <meta charset="utf-8">
  <meta name="viewport" content="width=device-width, initial-scale=1">
  <title>When the Stones Meet</title>
  <meta name="description" content="A slow puzzle of rain, stone and bats. Grow columns in a cave, a thousand years at a time.">
  <link rel="icon" href="/icon.svg">
  %SCRIPTS%
  %STYLES%
</head>
<body></body>
</html>
