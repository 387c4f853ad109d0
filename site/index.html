<!doctype html>
<html lang="en">
<head>
  <meta charset="utf-8">
  <meta name="viewport" content="width=device-width, initial-scale=1">
  <title>The Restless Corn Maze</title>
  <meta name="description" content="A first-person maze that rearranges itself wherever nobody is looking.">
  <meta name="theme-color" content="#12112b">
  <link rel="icon" href="/icon.svg">
  %SCRIPTS%
  %STYLES%
</head>
<body></body>
</html>
