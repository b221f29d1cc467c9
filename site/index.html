<!doctype html>
<html lang="en">
<head>
  <meta charset="utf-8">
  <meta name="viewport" content="width=device-width, initial-scale=1">
  <meta name="description" content="Share an electricity bill among appliances, and see how many hours of cooling keep the subsidy.">
  <link rel="icon" href="/icon.svg">
  <title>What the Air Conditioner Costs</title>
  %SCRIPTS%
  %STYLES%
</head>
<body></body>
</html>
