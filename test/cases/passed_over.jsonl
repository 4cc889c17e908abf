{"type":"open","at":"2027-01-11T12:20:00Z","ticket":"T1","client":"gold","skill":"app","effort_minutes":240}
{"type":"open","at":"2027-01-11T12:20:00Z","ticket":"T2","client":"slow","skill":"db"}
{"type":"open","at":"2027-01-11T12:20:00Z","ticket":"T3","client":"gold","skill":"app"}
