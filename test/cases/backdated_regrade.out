{"type":"opened","at":"2027-01-11T09:00:00Z","ticket":"U1","client":"gold","severity":"urgent","skill":"app","month":"2027-01","promised_minutes":60,"effort_minutes":30}
{"type":"offered","at":"2027-01-11T09:00:00Z","ticket":"U1","staff":"asha","used_minutes":0,"due":"2027-01-11T10:00:00Z","misses_left":0,"reason":"it's next in the plan, and can be on time"}
{"type":"accepted","at":"2027-01-11T09:00:00Z","ticket":"U1","staff":"asha"}
{"type":"late","at":"2027-01-11T10:01:00Z","ticket":"U1","client":"gold","severity":"urgent","misses_left":-1}
{"type":"refused","at":"2027-01-11T10:10:00Z","line":3,"reason":"U1 was already late then"}
{"type":"refused","at":"2027-01-11T10:10:00Z","line":4,"reason":"U1 was already late then"}
{"type":"regraded","at":"2027-01-11T10:10:00Z","ticket":"U1","as_of":"2027-01-11T10:00:00Z","was":"urgent","severity":"high","used_minutes":60,"promised_minutes":120}
{"type":"on_time","at":"2027-01-11T10:10:00Z","ticket":"U1","client":"gold","severity":"high","misses_left":0}
{"type":"refused","at":"2027-01-11T10:10:00Z","line":6,"reason":"that's before U1's last regrade"}
{"type":"finished","at":"2027-01-11T11:00:00Z","ticket":"U1","used_minutes":120,"is_late":false,"misses_left":0,"freed":"asha"}
