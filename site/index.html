<!doctype html>
<html lang="en">
<head>
  <meta charset="utf-8">
  <meta name="viewport" content="width=device-width, initial-scale=1">
  <meta name="description" content="Paint the columns of an undocumented fixed-width file, and see which lines don't fit.">
  <link rel="icon" href="/icon.svg">
  <title>Fixed-Width Record Painter</title>
  %SCRIPTS%
  %STYLES%
</head>
<body></body>
</html>
