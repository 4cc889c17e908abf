{"type":"opened","at":"2027-01-11T09:00:00Z","ticket":"A","client":"thames","skill":"billing","month":"2027-01","promised_minutes":120,"effort_minutes":60}
{"type":"offered","at":"2027-01-11T09:00:00Z","ticket":"A","staff":"asha","used_minutes":0,"due":"2027-01-11T11:00:00Z","misses_left":0,"reason":"it's next in the plan, and can be on time"}
{"type":"accepted","at":"2027-01-11T09:01:00Z","ticket":"A","staff":"asha"}
{"type":"opened","at":"2027-01-11T09:10:00Z","ticket":"B","client":"thames","skill":"billing","month":"2027-01","promised_minutes":120,"effort_minutes":60}
{"type":"reskilled","at":"2027-01-11T09:20:00Z","ticket":"A","was":"billing","skill":"network","effort_minutes":30}
{"type":"handover","at":"2027-01-11T09:20:00Z","ticket":"A","staff":"asha","cause":"not_qualified"}
{"type":"offered","at":"2027-01-11T09:20:00Z","ticket":"A","staff":"bala","from":"asha","used_minutes":20,"due":"2027-01-11T11:00:00Z","misses_left":0,"reason":"it's next in the plan, and can be on time"}
{"type":"offered","at":"2027-01-11T09:20:00Z","ticket":"B","staff":"asha","used_minutes":10,"due":"2027-01-11T11:10:00Z","misses_left":0,"reason":"it's next in the plan, and can be on time"}
