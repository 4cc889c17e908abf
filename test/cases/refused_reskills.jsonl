{"at":"2027-01-11T09:00:00Z","type":"open","ticket":"T1","client":"gold","skill":"net"}
{"at":"2027-01-11T09:01:00Z","type":"reskill","ticket":"T9","skill":"web"}
{"at":"2027-01-11T09:02:00Z","type":"reskill","ticket":"T1","skill":"web"}
{"at":"2027-01-11T09:03:00Z","type":"reskill","ticket":"T1","skill":"net","effort_minutes":90}
{"at":"2027-01-11T09:04:00Z","type":"finish","ticket":"T1"}
{"at":"2027-01-11T09:05:00Z","type":"reskill","ticket":"T1","skill":"app"}
