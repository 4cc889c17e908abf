{"at":"2027-01-11T09:00:00Z","type":"open","ticket":"U1","client":"gold","severity":"urgent","skill":"app","effort_minutes":60}
{"at":"2027-01-11T09:00:00Z","type":"accept","ticket":"U1","staff":"asha"}
{"at":"2027-01-11T09:50:00Z","type":"regrade","ticket":"U1","severity":"standard"}
{"at":"2027-01-11T09:55:00Z","type":"ask","ticket":"U1"}
{"at":"2027-01-11T10:30:00Z","type":"regrade","ticket":"U1","severity":"urgent"}
{"at":"2027-01-11T11:00:00Z","type":"answer","ticket":"U1"}
{"at":"2027-01-11T11:01:00Z","type":"accept","ticket":"U1","staff":"asha"}
{"at":"2027-01-11T11:10:00Z","type":"finish","ticket":"U1"}
