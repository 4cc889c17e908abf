{"type":"opened","at":"2027-01-11T09:00:00Z","ticket":"T1","client":"gold","skill":"net","month":"2027-01","promised_minutes":240,"effort_minutes":20}
{"type":"reskilled","at":"2027-01-11T10:00:00Z","ticket":"T1","was":"net","skill":"app","effort_minutes":30}
{"type":"offered","at":"2027-01-11T10:00:00Z","ticket":"T1","staff":"asha","used_minutes":60,"due":"2027-01-11T13:00:00Z","misses_left":0,"reason":"it's next in the plan, and can be on time"}
{"type":"accepted","at":"2027-01-11T10:02:00Z","ticket":"T1","staff":"asha"}
{"type":"finished","at":"2027-01-11T10:30:00Z","ticket":"T1","used_minutes":90,"is_late":false,"misses_left":0,"freed":"asha"}
