{"type":"opened","at":"2027-01-11T11:30:00Z","ticket":"T","client":"thames","skill":"billing","month":"2027-01","promised_minutes":120,"effort_minutes":60}
{"type":"offered","at":"2027-01-11T11:30:00Z","ticket":"T","staff":"asha","used_minutes":0,"due":"2027-01-11T13:30:00Z","misses_left":0,"reason":"it's next in the plan, and can be on time"}
{"type":"accepted","at":"2027-01-11T11:31:00Z","ticket":"T","staff":"asha"}
{"type":"away","at":"2027-01-11T11:40:00Z","staff":"asha"}
{"type":"handover","at":"2027-01-11T11:40:00Z","ticket":"T","staff":"asha","cause":"away"}
{"type":"back","at":"2027-01-11T11:50:00Z","staff":"asha"}
{"type":"offered","at":"2027-01-11T11:50:00Z","ticket":"T","staff":"asha","used_minutes":20,"due":"2027-01-11T13:30:00Z","misses_left":0,"reason":"it's next in the plan, and can be on time"}
{"type":"accepted","at":"2027-01-11T11:51:00Z","ticket":"T","staff":"asha"}
{"type":"handover","at":"2027-01-11T12:30:00Z","ticket":"T","staff":"asha","cause":"shift_ended"}
{"type":"offered","at":"2027-01-11T12:30:00Z","ticket":"T","staff":"chitra","from":"asha","used_minutes":60,"due":"2027-01-11T13:30:00Z","misses_left":0,"reason":"it's next in the plan, and can be on time"}
{"type":"accepted","at":"2027-01-11T12:31:00Z","ticket":"T","staff":"chitra"}
{"type":"finished","at":"2027-01-11T12:45:00Z","ticket":"T","used_minutes":75,"is_late":false,"misses_left":0,"freed":"chitra"}
