{"at":"2027-01-11T09:00:00Z","type":"open","ticket":"T1","client":"gold","skill":"app"}
{"at":"2027-01-11T09:06:00Z","type":"reskill","ticket":"T1","skill":"db","effort_minutes":45}
{"at":"2027-01-11T09:12:00Z","type":"accept","ticket":"T1","staff":"asha"}
