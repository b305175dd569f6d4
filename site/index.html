<!doctype html>
<html lang="en">
<head>
  <meta charset="utf-8">
  <meta name="viewport" content="width=device-width, initial-scale=1">
  <title>The Quiz You Can't Predict</title>
  <meta name="description" content="Study invented shells, beetles and seedpods, face surprise questions, and get your own curve of forgetting.">
  <meta name="theme-color" content="#17302a">
  <link rel="icon" href="/icon.svg">
  %SCRIPTS%
  %STYLES%
</head>
<body></body>
</html>
