{"type":"opened","at":"2027-01-11T09:00:00Z","ticket":"T1","client":"thames","skill":"billing","month":"2027-01","promised_minutes":120,"effort_minutes":100}
{"type":"opened","at":"2027-01-11T09:00:00Z","ticket":"T2","client":"thames","skill":"billing","month":"2027-01","promised_minutes":120,"effort_minutes":30}
{"type":"offered","at":"2027-01-11T09:00:00Z","ticket":"T2","staff":"asha","used_minutes":0,"due":"2027-01-11T11:00:00Z","misses_left":0,"reason":"it's next in the plan, and can be on time"}
{"type":"deferred","at":"2027-01-11T09:00:00Z","ticket":"T1","reason":"gives way to T2, which is shorter: thames has no misses to spare"}
{"type":"accepted","at":"2027-01-11T09:00:00Z","ticket":"T2","staff":"asha"}
{"type":"finished","at":"2027-01-11T09:30:00Z","ticket":"T2","used_minutes":30,"is_late":false,"misses_left":0,"freed":"asha"}
{"type":"offered","at":"2027-01-11T09:30:00Z","ticket":"T1","staff":"asha","used_minutes":30,"due":"2027-01-11T11:00:00Z","misses_left":0,"reason":"it's expected to be late, but there's nothing more pressing to do"}
