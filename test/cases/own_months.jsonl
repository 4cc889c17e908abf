{"type":"open","at":"2027-01-31T23:30:00Z","ticket":"R","client":"rhein","skill":"billing"}
{"type":"open","at":"2027-01-31T23:30:00Z","ticket":"T","client":"thames","skill":"billing"}
