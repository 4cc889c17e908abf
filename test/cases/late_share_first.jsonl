{"type":"open","ticket":"D","client":"gold","skill":"db","at":"2027-01-11T11:00:00Z"}
{"type":"open","ticket":"L","client":"bulk","skill":"db","at":"2027-01-11T02:00:00Z"}
{"type":"accept","ticket":"L","staff":"asha","at":"2027-01-11T11:00:00Z"}
{"type":"finish","ticket":"L","at":"2027-01-11T12:00:00Z"}
{"type":"accept","ticket":"D","staff":"asha","at":"2027-01-11T12:00:00Z"}
{"type":"finish","ticket":"D","at":"2027-01-11T13:00:00Z"}
