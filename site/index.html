<!doctype html>
<html lang="en">
<head>
  <meta charset="utf-8">
  <meta name="viewport" content="width=device-width, initial-scale=1">
  <title>Chain of Ownership Ribbon</title>
  <meta name="description" content="A property's deeds drawn as ribbons of ownership, with exact shares on any day and breaks in the chain marked.">
  %SCRIPTS%
  %STYLES%
</head>
<body></body>
</html>
