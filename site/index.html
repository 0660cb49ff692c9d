<!doctype html>
<html lang="en">
<head>
  <meta charset="utf-8">
  <meta name="viewport" content="width=device-width, initial-scale=1">
  <title>The Bilge Accordion</title>
  <meta name="description" content="Push and pull an accordion that is also a pump. Keep the tune right, and the cellar dry.">
  <meta name="theme-color" content="#0c1420">
  <link rel="icon" href="/icon.svg">
  %SCRIPTS%
  %STYLES%
</head>
<body></body>
</html>
