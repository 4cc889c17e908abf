{"type":"open","ticket":"P1","client":"rhein","skill":"billing","at":"2027-01-11T09:00:00Z"}
{"type":"finish","ticket":"P1","at":"2027-01-11T09:00:00Z"}
{"type":"open","ticket":"P2","client":"rhein","skill":"billing","at":"2027-01-11T09:00:00Z"}
{"type":"finish","ticket":"P2","at":"2027-01-11T09:00:00Z"}
{"type":"open","ticket":"T1","client":"thames","skill":"billing","at":"2027-01-11T11:30:00Z","effort_minutes":50}
{"type":"open","ticket":"T2","client":"thames","skill":"billing","at":"2027-01-11T11:30:00Z","effort_minutes":50}
{"type":"open","ticket":"R","client":"rhein","skill":"billing","at":"2027-01-11T11:00:00Z","effort_minutes":30}
{"type":"accept","ticket":"T1","staff":"asha","at":"2027-01-11T11:30:00Z"}
{"type":"finish","ticket":"T1","at":"2027-01-11T12:20:00Z"}
{"type":"accept","ticket":"T2","staff":"asha","at":"2027-01-11T12:20:00Z"}
{"type":"accept","ticket":"T2","staff":"chitra","at":"2027-01-11T12:30:00Z"}
{"type":"finish","ticket":"T2","at":"2027-01-11T13:10:00Z"}
{"type":"accept","ticket":"R","staff":"chitra","at":"2027-01-11T13:10:00Z"}
{"type":"finish","ticket":"R","at":"2027-01-11T13:40:00Z"}
