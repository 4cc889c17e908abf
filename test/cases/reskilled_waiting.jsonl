{"at":"2027-01-11T09:00:00Z","type":"open","ticket":"T1","client":"gold","skill":"net"}
{"at":"2027-01-11T10:00:00Z","type":"reskill","ticket":"T1","skill":"app"}
{"at":"2027-01-11T10:02:00Z","type":"accept","ticket":"T1","staff":"asha"}
{"at":"2027-01-11T10:30:00Z","type":"finish","ticket":"T1"}
