<!doctype html>
<html lang="en">
<head>
  <meta charset="utf-8">
  <meta name="viewport" content="width=device-width, initial-scale=1">
  <title>Cut and Knead</title>
  <meta name="description" content="Cut shapes from marbled clay, and knead each one into the color on its order card.">
  <link rel="icon" href="logo.svg">
  %SCRIPTS%
  %STYLES%
</head>
<body></body>
</html>
