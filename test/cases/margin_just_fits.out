{"type":"opened","at":"2027-01-11T08:00:00Z","ticket":"P0","client":"plain","skill":"app","month":"2027-01","promised_minutes":120,"effort_minutes":30}
{"type":"finished","at":"2027-01-11T08:00:00Z","ticket":"P0","used_minutes":0,"is_late":false,"misses_left":0}
{"type":"opened","at":"2027-01-11T09:00:00Z","ticket":"B","client":"gold","skill":"app","month":"2027-01","promised_minutes":120,"effort_minutes":60}
{"type":"offered","at":"2027-01-11T09:00:00Z","ticket":"B","staff":"asha","used_minutes":0,"due":"2027-01-11T11:00:00Z","misses_left":0,"reason":"it's next in the plan, and can be on time"}
{"type":"accepted","at":"2027-01-11T09:00:00Z","ticket":"B","staff":"asha"}
{"type":"opened","at":"2027-01-11T09:00:00Z","ticket":"P1","client":"plain","skill":"app","month":"2027-01","promised_minutes":120,"effort_minutes":30}
{"type":"opened","at":"2027-01-11T09:40:00Z","ticket":"G1","client":"gold","skill":"app","month":"2027-01","promised_minutes":120,"effort_minutes":40}
{"type":"finished","at":"2027-01-11T10:00:00Z","ticket":"B","used_minutes":60,"is_late":false,"misses_left":0,"freed":"asha"}
{"type":"offered","at":"2027-01-11T10:00:00Z","ticket":"P1","staff":"asha","used_minutes":60,"due":"2027-01-11T11:00:00Z","misses_left":1,"reason":"it's next in the plan, and can be on time"}
