{"at":"2027-01-11T08:00:00Z","type":"open","ticket":"P0","client":"plain","skill":"app"}
{"at":"2027-01-11T08:00:00Z","type":"finish","ticket":"P0"}
{"at":"2027-01-11T09:00:00Z","type":"open","ticket":"P1","client":"plain","skill":"app"}
{"at":"2027-01-11T09:00:00Z","type":"accept","ticket":"P1","staff":"nobody"}
{"at":"2027-01-11T09:00:00Z","type":"open","ticket":"G1","client":"gold","skill":"app"}
