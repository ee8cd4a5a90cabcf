time,inverter,p
2027-06-01T12:00:00Z,INV-01,40100
2027-06-01T12:00:05Z,INV-02,39800
2027-06-01T12:00:10Z,INV-03,26500
2027-06-01T12:00:15Z,INV-15,15100
2027-06-01T12:00:20Z,INV-16,14900
2027-06-01T12:00:25Z,INV-17,15000
2027-06-01T12:15:00Z,INV-01,14200
2027-06-01T12:15:05Z,INV-02,13900
2027-06-01T12:15:10Z,INV-03,9400
2027-06-01T12:15:15Z,INV-15,5300
2027-06-01T12:15:20Z,INV-16,5200
2027-06-01T12:15:25Z,INV-17,5400
2027-06-01T12:30:00Z,INV-01,38900
2027-06-01T12:30:05Z,INV-02,39300
2027-06-01T12:30:10Z,INV-03,26100
2027-06-01T12:30:15Z,INV-15,14700
2027-06-01T12:30:20Z,INV-16,14800
2027-06-01T12:30:25Z,INV-17,14600
2027-06-01T12:45:00Z,INV-01,39500
2027-06-01T12:45:05Z,INV-02,39900
2027-06-01T12:45:10Z,INV-03,38800
2027-06-01T12:45:15Z,INV-15,14900
2027-06-01T12:45:20Z,INV-16,15000
2027-06-01T12:45:25Z,INV-17,15100
