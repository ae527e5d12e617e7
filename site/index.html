<!doctype html>
<html lang="en">
<head>
  <meta charset="utf-8">
  <meta name="viewport" content="width=device-width, initial-scale=1">
  <title>Fold the Letter Shut</title>
  <meta name="description" content="A paper-folding puzzle. Bury the gossip before the nosy carrier reads it aloud.">
  <link rel="icon" href="/icon.svg">
  %SCRIPTS%
  %STYLES%
</head>
<body></body>
</html>
