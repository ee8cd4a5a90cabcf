measurements temperature
max gap 5m

alarm overheating
  when temperature > 80
  for 5m
  clear when temperature < 75
  for 10m
