<!doctype html>
<html lang="en">
<head>
  <meta charset="utf-8">
  <meta name="viewport" content="width=device-width, initial-scale=1">
  <meta name="description" content="Fly a lopsided saucer through gates that mirror, turn and resize it, until it fits the only space in the garage.">
  <title>An Unusual Parking Request</title>
  %SCRIPTS%
  %STYLES%
</head>
<body></body>
</html>
