<!doctype html>
<html lang="en">
<head>
  <meta charset="utf-8">
  <meta name="viewport" content="width=device-width, initial-scale=1">
  <meta name="color-scheme" content="dark">
  <meta name="description" content="Ranks satellite scenes by the cloud-free ground they show inside the area that matters.">
  <link rel="icon" href="/icon.svg">
  <title>Clear Views: before and after</title>
  %SCRIPTS%
  %STYLES%
</head>
<body></body>
</html>
