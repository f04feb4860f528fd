<!doctype html>
<html lang="en">
<head>
  <meta charset="utf-8">
  <meta name="viewport" content="width=device-width, initial-scale=1">
  <title>Glints Scratched in Gold</title>
  <meta name="description" content="Draw on a gold plate, and see your drawing float in the glints of circular scratches as a candle moves.">
  %SCRIPTS%
  %STYLES%
</head>
<body></body>
</html>
