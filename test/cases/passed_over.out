{"type":"opened","at":"2027-01-11T12:20:00Z","ticket":"T1","client":"gold","skill":"app","month":"2027-01","promised_minutes":120,"effort_minutes":240}
{"type":"opened","at":"2027-01-11T12:20:00Z","ticket":"T2","client":"slow","skill":"db","month":"2027-01","promised_minutes":480,"effort_minutes":120}
{"type":"opened","at":"2027-01-11T12:20:00Z","ticket":"T3","client":"gold","skill":"app","month":"2027-01","promised_minutes":120,"effort_minutes":120}
{"type":"offered","at":"2027-01-11T12:20:00Z","ticket":"T3","staff":"chitra","used_minutes":0,"due":"2027-01-11T14:20:00Z","misses_left":0,"reason":"it's next in the plan, and can be on time"}
{"type":"offered","at":"2027-01-11T12:20:00Z","ticket":"T2","staff":"bala","used_minutes":0,"due":"2027-01-11T20:20:00Z","misses_left":0,"reason":"it's next in the plan, and can be on time"}
{"type":"offered","at":"2027-01-11T12:20:00Z","ticket":"T1","staff":"asha","used_minutes":0,"due":"2027-01-11T14:20:00Z","misses_left":0,"reason":"it's expected to be late, but there's nothing more pressing to do"}
