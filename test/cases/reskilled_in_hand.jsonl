{"at":"2027-01-11T09:00:00Z","type":"open","ticket":"T1","client":"gold","skill":"app"}
{"at":"2027-01-11T09:01:00Z","type":"accept","ticket":"T1","staff":"asha"}
{"at":"2027-01-11T09:20:00Z","type":"open","ticket":"T2","client":"gold","skill":"app"}
{"at":"2027-01-11T09:15:00Z","type":"reskill","ticket":"T1","skill":"db"}
{"at":"2027-01-11T10:00:00Z","type":"finish","ticket":"T1"}
