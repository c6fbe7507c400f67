<!doctype html>
<html lang="en">
<head>
  <meta charset="utf-8">
  <meta name="viewport" content="width=device-width, initial-scale=1">
  <title>Mail Chutes for the Embassy</title>
  <meta name="description" content="Draw one set of chutes that delivers every ambassador’s parcel, although gravity points a different way for each.">
  %SCRIPTS%
  %STYLES%
</head>
<body></body>
</html>
