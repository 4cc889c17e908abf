{"type":"open","at":"2027-01-11T09:00:00Z","ticket":"T","client":"thames","skill":"billing"}
{"type":"accept","at":"2027-01-11T09:00:00Z","ticket":"T","staff":"asha"}
{"type":"ask","at":"2027-01-11T09:10:00Z","ticket":"T","question":"logs"}
{"type":"ask","at":"2027-01-11T09:20:00Z","ticket":"T","question":"access"}
{"type":"answer","at":"2027-01-11T09:30:00Z","ticket":"T","question":"logs"}
{"type":"away","at":"2027-01-11T09:35:00Z","staff":"bala"}
{"type":"open","at":"2027-01-11T09:40:00Z","ticket":"R","client":"rhein","skill":"network"}
