{"type":"opened","at":"2027-01-11T09:00:00Z","ticket":"T1","client":"gold","skill":"net","month":"2027-01","promised_minutes":240,"effort_minutes":20}
{"type":"opened","at":"2027-01-11T12:15:00Z","ticket":"T2","client":"gold","skill":"app","month":"2027-01","promised_minutes":240,"effort_minutes":30}
{"type":"reskilled","at":"2027-01-11T12:15:00Z","ticket":"T1","was":"net","skill":"db","effort_minutes":60}
{"type":"offered","at":"2027-01-11T12:15:00Z","ticket":"T2","staff":"asha","used_minutes":0,"due":"2027-01-11T16:15:00Z","misses_left":1,"reason":"it's next in the plan, and can be on time"}
{"type":"deferred","at":"2027-01-11T12:15:00Z","ticket":"T1","reason":"nobody qualified is free soon enough to finish it in time"}
