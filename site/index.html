<!doctype html>
<html lang="en">
<head>
  <meta charset="utf-8">
  <meta name="viewport" content="width=device-width, initial-scale=1">
  <title>Take a Letter</title>
  <meta name="description" content="Keep up with a pacing boss by inventing abbreviations, then watch a literal-minded typist expand them into the wrong words.">
  <meta name="theme-color" content="#1d3a39">
  <link rel="icon" href="/icon.svg">
  %SCRIPTS%
  %STYLES%
</head>
<body></body>
</html>
