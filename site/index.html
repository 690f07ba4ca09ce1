<!doctype html>
<html lang="en">
<head>
  <meta charset="utf-8">
  <meta name="viewport" content="width=device-width, initial-scale=1">
  <meta name="description" content="Plans the mixtures that lead from a little stock to very faint samples, on a real balance.">
  <title>Dilutions a Scale Can Weigh</title>
  %SCRIPTS%
  %STYLES%
</head>
<body></body>
</html>
