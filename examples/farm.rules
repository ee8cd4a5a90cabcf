measurements temperature, dc_voltage, dc_current, ac_power, frequency

# A longer silence than this pauses the hold timers.
max gap 5m

alarm overheating
  when temperature > 80
  for 10m
  clear when temperature < 75

alarm low_efficiency
  when dc_current > 5 and ac_power / (dc_voltage * dc_current) < 0.9
  for 5m
  clear when ac_power / (dc_voltage * dc_current) > 0.93

alarm grid_frequency
  when abs(frequency - 50) > 0.5
