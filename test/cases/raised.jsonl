{"at":"2027-01-11T09:00:00Z","type":"open","ticket":"T1","client":"gold","skill":"app"}
{"at":"2027-01-11T09:00:00Z","type":"accept","ticket":"T1","staff":"asha"}
{"at":"2027-01-11T09:00:00Z","type":"open","ticket":"T2","client":"gold","severity":"standard","skill":"app"}
{"at":"2027-01-11T10:00:00Z","type":"regrade","ticket":"T1","severity":"urgent"}
{"at":"2027-01-11T12:30:00Z","type":"regrade","ticket":"T2","severity":"urgent"}
{"at":"2027-01-11T12:35:00Z","type":"finish","ticket":"T1"}
