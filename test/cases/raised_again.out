{"type":"opened","at":"2027-01-11T09:00:00Z","ticket":"U1","client":"gold","severity":"urgent","skill":"app","month":"2027-01","promised_minutes":60,"effort_minutes":60}
{"type":"offered","at":"2027-01-11T09:00:00Z","ticket":"U1","staff":"asha","used_minutes":0,"due":"2027-01-11T10:00:00Z","misses_left":0,"reason":"it's next in the plan, and can be on time"}
{"type":"accepted","at":"2027-01-11T09:00:00Z","ticket":"U1","staff":"asha"}
{"type":"regraded","at":"2027-01-11T09:50:00Z","ticket":"U1","was":"urgent","severity":"standard","used_minutes":50,"promised_minutes":240}
{"type":"asked","at":"2027-01-11T09:55:00Z","ticket":"U1","used_minutes":55,"freed":"asha"}
{"type":"regraded","at":"2027-01-11T10:30:00Z","ticket":"U1","was":"standard","severity":"urgent","used_minutes":55,"promised_minutes":65}
{"type":"answered","at":"2027-01-11T11:00:00Z","ticket":"U1","used_minutes":55}
{"type":"offered","at":"2027-01-11T11:00:00Z","ticket":"U1","staff":"asha","used_minutes":55,"due":"2027-01-11T11:10:00Z","misses_left":0,"reason":"it's next in the plan, and can be on time"}
{"type":"accepted","at":"2027-01-11T11:01:00Z","ticket":"U1","staff":"asha"}
{"type":"finished","at":"2027-01-11T11:10:00Z","ticket":"U1","used_minutes":65,"is_late":false,"misses_left":0,"freed":"asha"}
