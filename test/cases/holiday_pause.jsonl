{"type":"open","at":"2027-03-25T16:00:00Z","ticket":"T","client":"thames","skill":"billing"}
{"type":"accept","at":"2027-03-25T16:01:00Z","ticket":"T","staff":"chitra"}
{"type":"ask","at":"2027-03-25T16:30:00Z","ticket":"T"}
{"type":"answer","at":"2027-03-27T12:00:00Z","ticket":"T"}
{"type":"accept","at":"2027-03-29T04:31:00Z","ticket":"T","staff":"asha"}
{"type":"finish","at":"2027-03-29T08:45:00Z","ticket":"T"}
