measurements p
max gap 15m

group small "INV-15", "INV-16", "INV-17", "INV-18"
min peers 2

alarm weak
  when peers(p) > 4000 and p < 0.8 * peers(p)
  for 30m
  clear when p > 0.9 * peers(p)
