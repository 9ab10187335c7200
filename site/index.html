<!doctype html>
<html lang="en">
<head>
  <meta charset="utf-8">
  <meta name="viewport" content="width=device-width, initial-scale=1">
  <title>Six Clients, One Month</title>
  <meta name="description" content="Divide a freelance month among retainers, milestones and hourly work, and see what it really pays.">
  %SCRIPTS%
  %STYLES%
</head>
<body></body>
</html>
