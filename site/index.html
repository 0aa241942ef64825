<!doctype html>
<html lang="en">
<head>
  <meta charset="utf-8">
  <meta name="viewport" content="width=device-width, initial-scale=1">
  <title>All Staff Tuck In</title>
  <meta name="description" content="A hundred thousand employees spin on office chairs, and scramble your drawings until you filter by what they are holding.">
  %SCRIPTS%
  %STYLES%
</head>
<body></body>
</html>
