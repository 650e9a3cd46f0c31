<!doctype html>
<html lang="en">
<head>
  <meta charset="utf-8">
  <meta name="viewport" content="width=device-width, initial-scale=1">
  <title>One Feeler on the Wall</title>
  <meta name="description" content="Lay twigs in a dark cellar, so that a cricket who always follows the wall passes every crumb and gets home.">
  %SCRIPTS%
  %STYLES%
</head>
<body></body>
</html>
