<!doctype html>
<html lang="en">
<head>
  <meta charset="utf-8">
  <meta name="viewport" content="width=device-width, initial-scale=1">
  <title>Soles That Last</title>
  <meta name="description" content="Prosper as the cobbler in a town of eighty walkers, where excellent work wins every customer and then keeps them away for years.">
  <link rel="icon" href="/boot.svg">
  %SCRIPTS%
  %STYLES%
</head>
<body></body>
</html>
