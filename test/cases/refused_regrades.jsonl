{"at":"2027-01-11T09:00:00Z","type":"open","ticket":"T1","client":"gold","severity":"low","skill":"app"}
{"at":"2027-01-11T09:00:00Z","type":"open","ticket":"P1","client":"plain","severity":"urgent","skill":"app"}
{"at":"2027-01-11T09:00:00Z","type":"open","ticket":"T1","client":"gold","skill":"app"}
{"at":"2027-01-11T09:00:00Z","type":"regrade","ticket":"T1","severity":"standard"}
{"at":"2027-01-11T09:00:00Z","type":"regrade","ticket":"T1","severity":"low"}
{"at":"2027-01-11T09:00:00Z","type":"regrade","ticket":"T9","severity":"high"}
{"at":"2027-01-11T09:00:00Z","type":"finish","ticket":"T1"}
{"at":"2027-01-11T09:00:00Z","type":"regrade","ticket":"T1","severity":"high"}
