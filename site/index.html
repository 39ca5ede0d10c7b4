<!doctype html>
<html lang="en">
<head>
  <meta charset="utf-8">
  <meta name="viewport" content="width=device-width, initial-scale=1">
  <title>Sharing the Family Cabin</title>
  <meta name="description" content="Paint the nights that you long for, and get a fair calendar for the cabin that your family shares.">
  %SCRIPTS%
  %STYLES%
</head>
<body></body>
</html>
