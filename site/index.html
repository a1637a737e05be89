<!doctype html>
<html lang="en">
<head>
  <meta charset="utf-8">
  <meta name="viewport" content="width=device-width, initial-scale=1">
  <meta name="description" content="A podcast directory that reads release histories to tell a break from abandonment, and how long catching up would take.">
  <title>Podcasts by Their Habits</title>
  %SCRIPTS%
  %STYLES%
</head>
<body></body>
</html>
