{"type":"opened","at":"2027-01-11T09:00:00Z","ticket":"U1","client":"gold","severity":"urgent","skill":"net","month":"2027-01","promised_minutes":60,"effort_minutes":20}
{"type":"late","at":"2027-01-11T10:01:00Z","ticket":"U1","client":"gold","severity":"urgent","misses_left":-1}
{"type":"opened","at":"2027-01-11T10:30:00Z","ticket":"T2","client":"gold","skill":"app","month":"2027-01","promised_minutes":240,"effort_minutes":30}
{"type":"reskilled","at":"2027-01-11T10:30:00Z","ticket":"U1","was":"net","skill":"db","effort_minutes":60}
{"type":"offered","at":"2027-01-11T10:30:00Z","ticket":"U1","staff":"asha","used_minutes":90,"misses_left":-1,"reason":"late tickets keep 25% of the db staff, and had 0 of 1"}
