<!doctype html>
<html lang="en">
<head>
  <meta charset="utf-8">
  <meta name="viewport" content="width=device-width, initial-scale=1">
  <title>Your Turn, My Turn</title>
  <meta name="description" content="Fold colour into fufu, with a patient pestle and two fond commentators.">
  %SCRIPTS%
  %STYLES%
</head>
<body></body>
</html>
