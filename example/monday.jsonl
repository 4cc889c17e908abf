{"at":"2027-01-11T08:00:00Z","type":"open","ticket":"R1","client":"rhein","skill":"network"}
{"at":"2027-01-11T08:02:00Z","type":"accept","ticket":"R1","staff":"bala"}
{"at":"2027-01-11T08:30:00Z","type":"finish","ticket":"R1"}
{"at":"2027-01-11T09:00:00Z","type":"open","ticket":"R2","client":"rhein","skill":"billing"}
{"at":"2027-01-11T09:00:00Z","type":"open","ticket":"R3","client":"rhein","skill":"billing"}
{"at":"2027-01-11T09:00:00Z","type":"open","ticket":"T1","client":"thames","skill":"billing"}
{"at":"2027-01-11T09:01:00Z","type":"accept","ticket":"T1","staff":"asha"}
{"at":"2027-01-11T09:55:00Z","type":"finish","ticket":"T1"}
{"at":"2027-01-11T09:56:00Z","type":"accept","ticket":"R2","staff":"asha"}
{"at":"2027-01-11T10:50:00Z","type":"finish","ticket":"R2"}
{"at":"2027-01-11T11:04:00Z","type":"accept","ticket":"R3","staff":"asha"}
{"at":"2027-01-11T11:20:00Z","type":"ask","ticket":"R3"}
{"at":"2027-01-11T12:10:00Z","type":"answer","ticket":"R3"}
{"at":"2027-01-11T12:11:00Z","type":"accept","ticket":"R3","staff":"asha"}
{"at":"2027-01-11T12:32:00Z","type":"accept","ticket":"R3","staff":"chitra"}
{"at":"2027-01-11T12:35:00Z","type":"open","ticket":"T2","client":"thames","skill":"network"}
