<!doctype html>
<html lang="en">
<head>
  <meta charset="utf-8">
  <meta name="viewport" content="width=device-width, initial-scale=1">
  <title>Umbrellas All the Way Down</title>
  <meta name="description" content="Throw one umbrella that launches smaller ones, and shelter wet concrete before the rain.">
  <link rel="icon" href="/icon.svg">
  %SCRIPTS%
  %STYLES%
</head>
<body></body>
</html>
