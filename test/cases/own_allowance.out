{"type":"opened","at":"2027-01-11T09:00:00Z","ticket":"H1","client":"gold","severity":"high","skill":"app","month":"2027-01","promised_minutes":120,"effort_minutes":60}
{"type":"offered","at":"2027-01-11T09:00:00Z","ticket":"H1","staff":"asha","used_minutes":0,"due":"2027-01-11T11:00:00Z","misses_left":0,"reason":"it's next in the plan, and can be on time"}
{"type":"accepted","at":"2027-01-11T09:00:00Z","ticket":"H1","staff":"asha"}
{"type":"opened","at":"2027-01-11T09:00:00Z","ticket":"H2","client":"gold","severity":"high","skill":"app","month":"2027-01","promised_minutes":120,"effort_minutes":40}
{"type":"opened","at":"2027-01-11T10:00:00Z","ticket":"U1","client":"gold","severity":"urgent","skill":"app","month":"2027-01","promised_minutes":60,"effort_minutes":40}
{"type":"finished","at":"2027-01-11T10:00:00Z","ticket":"H1","used_minutes":60,"is_late":false,"misses_left":1,"freed":"asha"}
{"type":"offered","at":"2027-01-11T10:00:00Z","ticket":"U1","staff":"asha","used_minutes":0,"due":"2027-01-11T11:00:00Z","misses_left":0,"reason":"its contract has no misses left, so it goes before H2, which is otherwise equal"}
{"type":"deferred","at":"2027-01-11T10:00:00Z","ticket":"H2","reason":"not all can be on time, and gold/high can afford 1 miss"}
