<!doctype html>
<html lang="en">
<head>
  <meta charset="utf-8">
  <meta name="viewport" content="width=device-width, initial-scale=1, viewport-fit=cover, interactive-widget=resizes-content">
  <title>Steady Science Fair Scores</title>
  <meta name="description" content="A phone score sheet that helps a science fair judge notice when her marking has drifted.">
  <meta name="theme-color" content="#0d4a45">
  <link rel="icon" href="icon.svg">
  %SCRIPTS%
  %STYLES%
</head>
<body></body>
</html>
