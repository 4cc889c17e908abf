{"at":"2027-01-11T09:00:00Z","type":"open","ticket":"T1","client":"gold","skill":"net"}
{"at":"2027-01-11T12:15:00Z","type":"open","ticket":"T2","client":"gold","skill":"app"}
{"at":"2027-01-11T12:15:00Z","type":"reskill","ticket":"T1","skill":"db"}
