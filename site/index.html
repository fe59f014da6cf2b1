<!doctype html>
<html lang="en">
<head>
  <meta charset="utf-8">
  <meta name="viewport" content="width=device-width, initial-scale=1">
  <title>Backdated Policy Change</title>
  <meta name="description" content="Slot a backdated amendment into a car policy, and see which later changes and charges it disturbs.">
  %SCRIPTS%
  %STYLES%
</head>
<body></body>
</html>
