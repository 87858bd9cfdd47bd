<!doctype html>
<html lang="en">
<head>
  <meta charset="utf-8">
  <meta name="viewport" content="width=device-width, initial-scale=1">
  <title>Which Operator Goes First</title>
  <meta name="description" content="A screen reader friendly drill on operator precedence, which finds the order that you believe in.">
  %SCRIPTS%
  %STYLES%
</head>
<body></body>
</html>
