<!doctype html>
<html lang="en">
<head>
  <meta charset="utf-8">
  <meta name="viewport" content="width=device-width, initial-scale=1">
  <title>Stack Trace Reader</title>
  <meta name="description" content="Untangle a stack trace into its chain of causes, and find your own code in it.">
  %SCRIPTS%
  %STYLES%
</head>
<body></body>
</html>
