{"type":"open","at":"2027-01-11T11:30:00Z","ticket":"T","client":"thames","skill":"billing"}
{"type":"accept","at":"2027-01-11T11:31:00Z","ticket":"T","staff":"asha"}
{"type":"away","at":"2027-01-11T11:40:00Z","staff":"asha"}
{"type":"back","at":"2027-01-11T11:50:00Z","staff":"asha"}
{"type":"accept","at":"2027-01-11T11:51:00Z","ticket":"T","staff":"asha"}
{"type":"accept","at":"2027-01-11T12:31:00Z","ticket":"T","staff":"chitra"}
{"type":"finish","at":"2027-01-11T12:45:00Z","ticket":"T"}
