time,inverter,temperature
2027-06-01T12:00:00Z,INV-01,85
2027-06-01T12:05:00Z,INV-01,84
2027-06-01T12:10:00Z,INV-01,73
2027-06-01T12:15:00Z,INV-01,78
2027-06-01T12:20:00Z,INV-01,74
2027-06-01T12:25:00Z,INV-01,72
2027-06-01T12:30:00Z,INV-01,70
2027-06-01T12:15:00Z,INV-02,82
2027-06-01T12:20:00Z,INV-02,83
2027-06-01T12:25:00Z,INV-02,74
2027-06-01T12:30:00Z,INV-02,71
