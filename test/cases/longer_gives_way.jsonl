{"type":"open","at":"2027-01-11T09:00:00Z","ticket":"T1","client":"thames","skill":"billing","effort_minutes":100}
{"type":"open","at":"2027-01-11T09:00:00Z","ticket":"T2","client":"thames","skill":"billing","effort_minutes":30}
{"type":"accept","at":"2027-01-11T09:00:00Z","ticket":"T2","staff":"asha"}
{"type":"finish","at":"2027-01-11T09:30:00Z","ticket":"T2"}
