{"type":"opened","at":"2027-01-11T09:00:00Z","ticket":"T1","client":"gold","skill":"app","month":"2027-01","promised_minutes":240,"effort_minutes":30}
{"type":"offered","at":"2027-01-11T09:00:00Z","ticket":"T1","staff":"asha","used_minutes":0,"due":"2027-01-11T13:00:00Z","misses_left":0,"reason":"it's next in the plan, and can be on time"}
{"type":"accepted","at":"2027-01-11T09:00:00Z","ticket":"T1","staff":"asha"}
{"type":"opened","at":"2027-01-11T09:00:00Z","ticket":"T2","client":"gold","skill":"app","month":"2027-01","promised_minutes":240,"effort_minutes":30}
{"type":"regraded","at":"2027-01-11T10:00:00Z","ticket":"T1","was":"standard","severity":"urgent","used_minutes":60,"promised_minutes":120}
{"type":"late","at":"2027-01-11T11:01:00Z","ticket":"T1","client":"gold","severity":"urgent","misses_left":-1}
{"type":"regraded","at":"2027-01-11T12:30:00Z","ticket":"T2","was":"standard","severity":"urgent","used_minutes":210,"promised_minutes":240}
{"type":"finished","at":"2027-01-11T12:35:00Z","ticket":"T1","used_minutes":215,"is_late":true,"misses_left":-1,"freed":"asha"}
{"type":"offered","at":"2027-01-11T12:35:00Z","ticket":"T2","staff":"asha","used_minutes":215,"due":"2027-01-11T13:00:00Z","misses_left":-1,"reason":"it's expected to be late, but there's nothing more pressing to do"}
