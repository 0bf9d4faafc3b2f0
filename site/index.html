<!doctype html>
<html lang="en">
<head>
  <meta charset="utf-8">
  <meta name="viewport" content="width=device-width, initial-scale=1">
  <meta name="description" content="Run a simulated freelance marketplace for a year, and decide how many people each job should invite.">
  <link rel="icon" href="/icon.svg">
  <title>Offers Waiting for an Answer</title>
  %SCRIPTS%
  %STYLES%
</head>
<body></body>
</html>
