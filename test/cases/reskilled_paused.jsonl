{"at":"2027-01-11T09:00:00Z","type":"open","ticket":"U1","client":"gold","severity":"urgent","skill":"net"}
{"at":"2027-01-11T09:10:00Z","type":"ask","ticket":"U1"}
{"at":"2027-01-11T11:00:00Z","type":"reskill","ticket":"U1","skill":"app"}
{"at":"2027-01-11T10:50:00Z","type":"answer","ticket":"U1"}
