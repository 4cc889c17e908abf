{"type":"opened","at":"2027-01-11T09:00:00Z","ticket":"T1","client":"gold","skill":"app","month":"2027-01","promised_minutes":240,"effort_minutes":30}
{"type":"offered","at":"2027-01-11T09:00:00Z","ticket":"T1","staff":"asha","used_minutes":0,"due":"2027-01-11T13:00:00Z","misses_left":0,"reason":"it's next in the plan, and can be on time"}
{"type":"reskilled","at":"2027-01-11T09:06:00Z","ticket":"T1","was":"app","skill":"db","effort_minutes":45}
{"type":"taken_back","at":"2027-01-11T09:10:00Z","ticket":"T1","staff":"asha","cause":"not_accepted"}
{"type":"offered","at":"2027-01-11T09:10:00Z","ticket":"T1","staff":"asha","used_minutes":10,"due":"2027-01-11T13:00:00Z","misses_left":0,"reason":"it's next in the plan, and can be on time"}
{"type":"accepted","at":"2027-01-11T09:12:00Z","ticket":"T1","staff":"asha"}
