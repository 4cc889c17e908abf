{"type":"opened","at":"2027-03-25T16:00:00Z","ticket":"T","client":"thames","skill":"billing","month":"2027-03","promised_minutes":120,"effort_minutes":60}
{"type":"offered","at":"2027-03-25T16:00:00Z","ticket":"T","staff":"chitra","used_minutes":0,"due":"2027-03-29T09:00:00Z","misses_left":0,"reason":"it's next in the plan, and can be on time"}
{"type":"accepted","at":"2027-03-25T16:01:00Z","ticket":"T","staff":"chitra"}
{"type":"asked","at":"2027-03-25T16:30:00Z","ticket":"T","used_minutes":30,"freed":"chitra"}
{"type":"answered","at":"2027-03-27T12:00:00Z","ticket":"T","used_minutes":30}
{"type":"offered","at":"2027-03-29T04:30:00Z","ticket":"T","staff":"asha","from":"chitra","used_minutes":30,"due":"2027-03-29T09:30:00Z","misses_left":0,"reason":"it's next in the plan, and can be on time"}
{"type":"accepted","at":"2027-03-29T04:31:00Z","ticket":"T","staff":"asha"}
{"type":"finished","at":"2027-03-29T08:45:00Z","ticket":"T","used_minutes":75,"is_late":false,"misses_left":0,"freed":"asha"}
