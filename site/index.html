<!doctype html>
<html lang="en">
<head>
  <meta charset="utf-8">
  <meta name="viewport" content="width=device-width, initial-scale=1">
  <title>Clips We Can Air</title>
  <meta name="description" content="Search a broadcast archive by where, when and how its footage may be shown.">
  %SCRIPTS%
  %STYLES%
</head>
<body></body>
</html>
