<!doctype html>
<html lang="en">
<head>
  <meta charset="utf-8">
  <meta name="viewport" content="width=device-width, initial-scale=1">
  <title>My Picture Shopping Basket</title>
  <meta name="description" content="Choose with pictures, see what your money covers, and find the coins to pay.">
  <link rel="icon" href="icon.png">
  %SCRIPTS%
  %STYLES%
</head>
<body></body>
</html>
