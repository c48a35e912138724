<!doctype html>
<html lang="en">
<head>
  <meta charset="utf-8">
  <meta name="viewport" content="width=device-width, initial-scale=1">
  <meta name="description" content="Stop a circling ant to milk her aphids, until you find a round you can keep.">
  <link rel="icon" href="/icon.svg">
  <title>The Aphid Round</title>
  %SCRIPTS%
  %STYLES%
</head>
<body></body>
</html>
