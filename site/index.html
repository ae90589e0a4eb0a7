<!doctype html>
<!-- With no region here, the browser's own would reword the dates and money in issued documents. -->
<html lang="en-US">
<head>
  <meta charset="utf-8">
  <meta name="viewport" content="width=device-width, initial-scale=1">
  <title>Hindsight</title>
  <meta name="description" content="An insurance register for changes that are reported late.">
  <link rel="icon" href="/icon.svg">
  %SCRIPTS%
  %STYLES%
</head>
<body></body>
</html>
