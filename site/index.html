<!doctype html>
<html lang="en">
<head>
  <meta charset="utf-8">
  <meta name="viewport" content="width=device-width, initial-scale=1">
  <title>Nakawari: spacing the in-between drawings</title>
  <meta name="description" content="A drill for apprentice animators: watch a motion, rebuild its timing chart, and train your eye.">
  %SCRIPTS%
  %STYLES%
</head>
<body></body>
</html>
