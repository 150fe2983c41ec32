<!doctype html>
<html lang="en">
<head>
  <meta charset="utf-8">
  <!-- A phone scrolls a page that's too wide, and doesn't shrink it. -->
  <meta name="viewport" content="width=device-width, initial-scale=1, minimum-scale=1">
  <title>Cheese on the Valley Tram</title>
  <meta name="description" content="A logic puzzle. Load cheese wheels into a rack so that every row and column balances on its mark.">
  <link rel="icon" href="/icon.svg">
  %SCRIPTS%
  %STYLES%
</head>
<body></body>
</html>
