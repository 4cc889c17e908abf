{"at":"2027-01-11T09:00:00Z","type":"open","ticket":"U1","client":"gold","severity":"urgent","skill":"net"}
{"at":"2027-01-11T10:30:00Z","type":"open","ticket":"T2","client":"gold","skill":"app"}
{"at":"2027-01-11T10:30:00Z","type":"reskill","ticket":"U1","skill":"db"}
