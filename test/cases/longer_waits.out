{"type":"opened","at":"2027-01-11T09:00:00Z","ticket":"LONG","client":"plain","skill":"db","month":"2027-01","promised_minutes":120,"effort_minutes":110}
{"type":"offered","at":"2027-01-11T09:00:00Z","ticket":"LONG","staff":"bala","used_minutes":0,"due":"2027-01-11T11:00:00Z","misses_left":0,"reason":"it's next in the plan, and can be on time"}
{"type":"accepted","at":"2027-01-11T09:00:00Z","ticket":"LONG","staff":"bala"}
{"type":"opened","at":"2027-01-11T09:05:00Z","ticket":"G1","client":"gold","skill":"app","month":"2027-01","promised_minutes":120,"effort_minutes":30}
{"type":"offered","at":"2027-01-11T09:05:00Z","ticket":"G1","staff":"asha","used_minutes":0,"due":"2027-01-11T11:05:00Z","misses_left":0,"reason":"it's next in the plan, and can be on time"}
{"type":"taken_back","at":"2027-01-11T09:15:00Z","ticket":"G1","staff":"asha","cause":"not_accepted"}
{"type":"offered","at":"2027-01-11T09:25:00Z","ticket":"G1","staff":"asha","used_minutes":20,"due":"2027-01-11T11:05:00Z","misses_left":0,"reason":"it's next in the plan, and can be on time"}
{"type":"taken_back","at":"2027-01-11T09:35:00Z","ticket":"G1","staff":"asha","cause":"not_accepted"}
{"type":"offered","at":"2027-01-11T09:55:00Z","ticket":"G1","staff":"asha","used_minutes":50,"due":"2027-01-11T11:05:00Z","misses_left":0,"reason":"it's next in the plan, and can be on time"}
{"type":"taken_back","at":"2027-01-11T10:05:00Z","ticket":"G1","staff":"asha","cause":"not_accepted"}
{"type":"finished","at":"2027-01-11T10:20:00Z","ticket":"LONG","used_minutes":80,"is_late":false,"misses_left":0,"freed":"bala"}
{"type":"offered","at":"2027-01-11T10:20:00Z","ticket":"G1","staff":"bala","used_minutes":75,"due":"2027-01-11T11:05:00Z","misses_left":0,"reason":"it's next in the plan, and can be on time"}
