{"at":"2027-01-11T09:00:00Z","type":"open","ticket":"S1","client":"gold","skill":"app"}
{"at":"2027-01-11T09:00:00Z","type":"open","ticket":"U1","client":"gold","severity":"urgent","skill":"app"}
{"at":"2027-01-11T09:01:00Z","type":"accept","ticket":"U1","staff":"asha"}
{"at":"2027-01-11T10:05:00Z","type":"finish","ticket":"U1"}
