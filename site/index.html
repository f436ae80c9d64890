<!doctype html>
<html lang="en">
<head>
  <meta charset="utf-8">
  <meta name="viewport" content="width=device-width, initial-scale=1">
  <title>Chest Beating Lessons</title>
  <meta name="description" content="Rhythm lessons from a patient gorilla, for people who believe they have none.">
  %SCRIPTS%
  %STYLES%
</head>
<body></body>
</html>
