time,inverter,temperature,fan
2027-06-01T08:00:00Z,INV-01,85,1
2027-06-01T08:05:00Z,INV-01,20,
2027-06-01T08:10:00Z,INV-01,20,
2027-06-01T08:00:00Z,INV-02,,1
2027-06-01T08:05:00Z,INV-02,,1
2027-06-01T08:10:00Z,INV-02,,1
2027-06-01T08:00:00Z,INV-03,20,1
