time,inverter,temperature,dc_voltage,dc_current,ac_power,frequency
2027-06-01T12:00:00Z,INV-01,81.0,800,50,38800,50.0
2027-06-01T12:05:00Z,INV-01,83.5,800,50,38800,50.0
2027-06-01T12:40:00Z,INV-01,84.0,800,50,38700,50.1
2027-06-01T12:45:00Z,INV-01,82.0,800,50,38700,50.0
2027-06-01T12:50:00Z,INV-01,78.0,790,48,36800,49.9
2027-06-01T12:55:00Z,INV-01,80.5,790,48,36800,50.0
2027-06-01T13:00:00Z,INV-01,74.0,790,48,36800,50.0
2027-06-01T12:40:00Z,INV-02,66.0,800,50,38800,50.5
2027-06-01T12:45:00Z,INV-02,71.0,800,50,34000,50.6
2027-06-01T12:50:00Z,INV-02,76.0,800,50,33900,50.1
2027-06-01T12:55:00Z,INV-02,81.0,800,50,36400,
2027-06-01T13:00:00Z,INV-02,82.0,800,50,36500,50.0
