<!doctype html>
<html lang="en">
<head>
  <meta charset="utf-8">
  <meta name="viewport" content="width=device-width, initial-scale=1">
  <title>Untangle the Dumpling Lines</title>
  <meta name="description" content="Twist and rotate four food carts to free two tangled lines of customers. Every tangle is secretly a fraction.">
  <meta name="theme-color" content="#140f28">
  <link rel="icon" href="/icon.svg">
  %SCRIPTS%
  %STYLES%
</head>
<body></body>
</html>
