{"type":"open","ticket":"T","client":"thames","skill":"billing","at":"2027-01-11T12:20:00Z"}
{"type":"open","ticket":"R","client":"rhein","skill":"billing","at":"2027-01-11T12:20:00Z","effort_minutes":240}
{"type":"accept","ticket":"T","staff":"chitra","at":"2027-01-11T12:20:00Z"}
{"type":"accept","ticket":"R","staff":"asha","at":"2027-01-11T12:20:00Z"}
{"type":"finish","ticket":"T","at":"2027-01-11T13:20:00Z"}
{"type":"accept","ticket":"R","staff":"chitra","at":"2027-01-11T13:20:00Z"}
{"type":"finish","ticket":"R","at":"2027-01-11T17:10:00Z"}
