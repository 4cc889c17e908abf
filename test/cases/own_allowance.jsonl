{"at":"2027-01-11T09:00:00Z","type":"open","ticket":"H1","client":"gold","severity":"high","skill":"app","effort_minutes":60}
{"at":"2027-01-11T09:00:00Z","type":"accept","ticket":"H1","staff":"asha"}
{"at":"2027-01-11T09:00:00Z","type":"open","ticket":"H2","client":"gold","severity":"high","skill":"app","effort_minutes":40}
{"at":"2027-01-11T10:00:00Z","type":"open","ticket":"U1","client":"gold","severity":"urgent","skill":"app","effort_minutes":40}
{"at":"2027-01-11T10:00:00Z","type":"finish","ticket":"H1"}
