measurements temperature, fan
max gap 5m

alarm overheating
  when temperature > 80
  clear when temperature < 75 and fan > 0
