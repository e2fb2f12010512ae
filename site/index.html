<!doctype html>
<html lang="en">
<head>
  <meta charset="utf-8">
  <meta name="viewport" content="width=device-width, initial-scale=1">
  <title>Accept or Repair the Weld</title>
  <meta name="description" content="An interview that judges the flaws round a pipe weld: accept it, grind out sections or cut it out.">
  <link rel="icon" href="/icon.svg">
  %SCRIPTS%
  %STYLES%
</head>
<body></body>
</html>
