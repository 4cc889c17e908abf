{"type":"opened","at":"2027-01-11T09:00:00Z","ticket":"T1","client":"gold","skill":"app","month":"2027-01","promised_minutes":240,"effort_minutes":30}
{"type":"offered","at":"2027-01-11T09:00:00Z","ticket":"T1","staff":"asha","used_minutes":0,"due":"2027-01-11T13:00:00Z","misses_left":0,"reason":"it's next in the plan, and can be on time"}
{"type":"accepted","at":"2027-01-11T09:01:00Z","ticket":"T1","staff":"asha"}
{"type":"opened","at":"2027-01-11T09:20:00Z","ticket":"T2","client":"gold","skill":"app","month":"2027-01","promised_minutes":240,"effort_minutes":30}
{"type":"reskilled","at":"2027-01-11T09:20:00Z","ticket":"T1","was":"app","skill":"db","effort_minutes":60}
{"type":"finished","at":"2027-01-11T10:00:00Z","ticket":"T1","used_minutes":60,"is_late":false,"misses_left":1,"freed":"asha"}
{"type":"offered","at":"2027-01-11T10:00:00Z","ticket":"T2","staff":"asha","used_minutes":40,"due":"2027-01-11T13:20:00Z","misses_left":1,"reason":"it's next in the plan, and can be on time"}
