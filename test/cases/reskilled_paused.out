{"type":"opened","at":"2027-01-11T09:00:00Z","ticket":"U1","client":"gold","severity":"urgent","skill":"net","month":"2027-01","promised_minutes":60,"effort_minutes":20}
{"type":"asked","at":"2027-01-11T09:10:00Z","ticket":"U1","used_minutes":10}
{"type":"reskilled","at":"2027-01-11T11:00:00Z","ticket":"U1","was":"net","skill":"app","effort_minutes":30}
{"type":"answered","at":"2027-01-11T11:00:00Z","ticket":"U1","as_of":"2027-01-11T10:50:00Z","used_minutes":10}
{"type":"offered","at":"2027-01-11T11:00:00Z","ticket":"U1","staff":"asha","used_minutes":20,"due":"2027-01-11T11:40:00Z","misses_left":0,"reason":"it's next in the plan, and can be on time"}
