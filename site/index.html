<!doctype html>
<html lang="en">
<head>
  <meta charset="utf-8">
  <meta name="viewport" content="width=device-width, initial-scale=1">
  <meta name="description" content="Fly a thread of batter over hot oil, and make it fall in lines, waves or syrup-catching loops.">
  <meta name="theme-color" content="#1b1016">
  <link rel="icon" href="/icon.svg">
  <title>Coils of Jalebi</title>
  %SCRIPTS%
  %STYLES%
</head>
<body></body>
</html>
