{"at":"2027-01-11T09:00:00Z","type":"open","ticket":"H1","client":"gold","severity":"high","skill":"app"}
{"at":"2027-01-11T09:00:00Z","type":"accept","ticket":"H1","staff":"asha"}
{"at":"2027-01-11T11:00:00Z","type":"open","ticket":"H2","client":"gold","severity":"high","skill":"app","effort_minutes":5}
{"at":"2027-01-11T11:00:00Z","type":"open","ticket":"P1","client":"plain","skill":"app"}
{"at":"2027-01-11T11:00:00Z","type":"open","ticket":"S1","client":"gold","skill":"app","effort_minutes":5}
{"at":"2027-01-11T11:05:00Z","type":"finish","ticket":"H1"}
{"at":"2027-01-11T11:05:00Z","type":"regrade","ticket":"H2","severity":"urgent"}
{"at":"2027-01-11T11:05:00Z","type":"regrade","ticket":"S1","severity":"urgent"}
{"at":"2027-01-11T11:05:00Z","type":"open","ticket":"S2","client":"gold","skill":"app"}
