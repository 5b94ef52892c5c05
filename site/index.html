<!doctype html>
<html lang="en" class="dark">
<head>
  <meta charset="utf-8">
  <meta name="viewport" content="width=device-width, initial-scale=1">
  <meta name="description" content="Keep a small ocean that sculpts foamy copies of whatever you draw.">
  <meta name="theme-color" content="#070d18">
  <link rel="icon" href="/icon.svg">
  <title>A Bowl of Living Sea</title>
  %SCRIPTS%
  %STYLES%
</head>
<body></body>
</html>
