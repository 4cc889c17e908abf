{"at":"2027-01-11T08:00:00Z","type":"open","ticket":"P0","client":"plain","skill":"app"}
{"at":"2027-01-11T08:00:00Z","type":"finish","ticket":"P0"}
{"at":"2027-01-11T09:00:00Z","type":"open","ticket":"B","client":"gold","skill":"app","effort_minutes":60}
{"at":"2027-01-11T09:00:00Z","type":"accept","ticket":"B","staff":"asha"}
{"at":"2027-01-11T09:00:00Z","type":"open","ticket":"P1","client":"plain","skill":"app","effort_minutes":30}
{"at":"2027-01-11T09:39:00Z","type":"open","ticket":"G1","client":"gold","skill":"app","effort_minutes":40}
{"at":"2027-01-11T10:00:00Z","type":"finish","ticket":"B"}
