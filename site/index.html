<!doctype html>
<html lang="en">
<head>
  <meta charset="utf-8">
  <meta name="viewport" content="width=device-width, initial-scale=1">
  <meta name="description" content="A service health console for a simulated bank. Set each team's target, and see what it costs in features and in customers.">
  <title>Spending the Failure Allowance</title>
  %SCRIPTS%
  %STYLES%
</head>
<body></body>
</html>
