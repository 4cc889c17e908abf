{"at":"2027-01-11T09:00:00Z","type":"open","ticket":"LONG","client":"plain","skill":"db"}
{"at":"2027-01-11T09:00:00Z","type":"accept","ticket":"LONG","staff":"bala"}
{"at":"2027-01-11T09:05:00Z","type":"open","ticket":"G1","client":"gold","skill":"app"}
{"at":"2027-01-11T09:26:00Z","type":"accept","ticket":"G1","staff":"asha"}
{"at":"2027-01-11T09:56:00Z","type":"finish","ticket":"G1"}
