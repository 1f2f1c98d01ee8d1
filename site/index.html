<!doctype html>
<html lang="en">
<head>
  <meta charset="utf-8">
  <meta name="viewport" content="width=device-width, initial-scale=1">
  <title>Patio Within Reach</title>
  <meta name="description" content="Paint a patio, and see where a wheelchair can travel and turn, and which soil its user can reach.">
  <link rel="icon" href="icon.svg">
  %SCRIPTS%
  %STYLES%
</head>
<body></body>
</html>
