<!doctype html>
<html lang="en">
<head>
  <meta charset="utf-8">
  <meta name="viewport" content="width=device-width, initial-scale=1">
  <title>New Gift or Old Promise</title>
  <meta name="description" content="Sort incoming donations into new money, pledge installments and employer matches, so that an appeal counts each once.">
  %SCRIPTS%
  %STYLES%
</head>
<body></body>
</html>
