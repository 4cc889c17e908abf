{"at":"2027-01-11T09:00:00Z","type":"open","ticket":"U1","client":"gold","severity":"urgent","skill":"app"}
{"at":"2027-01-11T09:00:00Z","type":"accept","ticket":"U1","staff":"asha"}
{"at":"2027-01-11T10:10:00Z","type":"regrade","ticket":"U1","severity":"high"}
{"at":"2027-01-11T10:01:00Z","type":"regrade","ticket":"U1","severity":"high"}
{"at":"2027-01-11T10:00:00Z","type":"regrade","ticket":"U1","severity":"high"}
{"at":"2027-01-11T09:59:00Z","type":"ask","ticket":"U1"}
{"at":"2027-01-11T11:00:00Z","type":"finish","ticket":"U1"}
