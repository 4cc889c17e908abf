{"type":"opened","at":"2027-01-11T09:00:00Z","ticket":"S1","client":"gold","skill":"app","month":"2027-01","promised_minutes":240,"effort_minutes":30}
{"type":"opened","at":"2027-01-11T09:00:00Z","ticket":"U1","client":"gold","severity":"urgent","skill":"app","month":"2027-01","promised_minutes":60,"effort_minutes":30}
{"type":"offered","at":"2027-01-11T09:00:00Z","ticket":"U1","staff":"asha","used_minutes":0,"due":"2027-01-11T10:00:00Z","misses_left":0,"reason":"it's next in the plan, and can be on time"}
{"type":"accepted","at":"2027-01-11T09:01:00Z","ticket":"U1","staff":"asha"}
{"type":"late","at":"2027-01-11T10:01:00Z","ticket":"U1","client":"gold","severity":"urgent","misses_left":-1}
{"type":"finished","at":"2027-01-11T10:05:00Z","ticket":"U1","used_minutes":65,"is_late":true,"misses_left":-1,"freed":"asha"}
{"type":"offered","at":"2027-01-11T10:05:00Z","ticket":"S1","staff":"asha","used_minutes":65,"due":"2027-01-11T13:00:00Z","misses_left":0,"reason":"it's next in the plan, and can be on time"}
