{"type":"opened","at":"2027-01-11T08:00:00Z","ticket":"R1","client":"rhein","skill":"network","month":"2027-01","promised_minutes":120,"effort_minutes":30}
{"type":"offered","at":"2027-01-11T08:00:00Z","ticket":"R1","staff":"bala","used_minutes":0,"due":"2027-01-11T10:00:00Z","misses_left":0,"reason":"it's next in the plan, and can be on time"}
{"type":"accepted","at":"2027-01-11T08:02:00Z","ticket":"R1","staff":"bala"}
{"type":"finished","at":"2027-01-11T08:30:00Z","ticket":"R1","used_minutes":30,"is_late":false,"misses_left":0,"freed":"bala"}
{"type":"opened","at":"2027-01-11T09:00:00Z","ticket":"R2","client":"rhein","skill":"billing","month":"2027-01","promised_minutes":120,"effort_minutes":60}
{"type":"opened","at":"2027-01-11T09:00:00Z","ticket":"R3","client":"rhein","skill":"billing","month":"2027-01","promised_minutes":120,"effort_minutes":60}
{"type":"opened","at":"2027-01-11T09:00:00Z","ticket":"T1","client":"thames","skill":"billing","month":"2027-01","promised_minutes":120,"effort_minutes":60}
{"type":"offered","at":"2027-01-11T09:00:00Z","ticket":"T1","staff":"asha","used_minutes":0,"due":"2027-01-11T11:00:00Z","misses_left":0,"reason":"its contract has no misses left, so it goes before R2, which is otherwise equal"}
{"type":"deferred","at":"2027-01-11T09:00:00Z","ticket":"R3","reason":"not all can be on time, and rhein can afford 1 miss"}
{"type":"accepted","at":"2027-01-11T09:01:00Z","ticket":"T1","staff":"asha"}
{"type":"finished","at":"2027-01-11T09:55:00Z","ticket":"T1","used_minutes":55,"is_late":false,"misses_left":0,"freed":"asha"}
{"type":"offered","at":"2027-01-11T09:55:00Z","ticket":"R2","staff":"asha","used_minutes":55,"due":"2027-01-11T11:00:00Z","misses_left":1,"reason":"it's next in the plan, and can be on time"}
{"type":"accepted","at":"2027-01-11T09:56:00Z","ticket":"R2","staff":"asha"}
{"type":"finished","at":"2027-01-11T10:50:00Z","ticket":"R2","used_minutes":110,"is_late":false,"misses_left":1,"freed":"asha"}
{"type":"offered","at":"2027-01-11T10:50:00Z","ticket":"R3","staff":"asha","used_minutes":110,"due":"2027-01-11T11:00:00Z","misses_left":1,"reason":"it's expected to be late, but there's nothing more pressing to do"}
{"type":"taken_back","at":"2027-01-11T11:00:00Z","ticket":"R3","staff":"asha","cause":"not_accepted"}
{"type":"offered","at":"2027-01-11T11:00:00Z","ticket":"R3","staff":"asha","used_minutes":120,"due":"2027-01-11T11:00:00Z","misses_left":1,"reason":"it's expected to be late, but there's nothing more pressing to do"}
{"type":"late","at":"2027-01-11T11:01:00Z","ticket":"R3","client":"rhein","misses_left":0}
{"type":"accepted","at":"2027-01-11T11:04:00Z","ticket":"R3","staff":"asha"}
{"type":"asked","at":"2027-01-11T11:20:00Z","ticket":"R3","used_minutes":140,"freed":"asha"}
{"type":"answered","at":"2027-01-11T12:10:00Z","ticket":"R3","used_minutes":140}
{"type":"offered","at":"2027-01-11T12:10:00Z","ticket":"R3","staff":"asha","used_minutes":140,"misses_left":0,"reason":"late tickets keep 25% of the billing staff, and had 0 of 1"}
{"type":"accepted","at":"2027-01-11T12:11:00Z","ticket":"R3","staff":"asha"}
{"type":"handover","at":"2027-01-11T12:30:00Z","ticket":"R3","staff":"asha","cause":"shift_ended"}
{"type":"offered","at":"2027-01-11T12:30:00Z","ticket":"R3","staff":"chitra","from":"asha","used_minutes":160,"misses_left":0,"reason":"late tickets keep 25% of the billing staff, and had 0 of 1"}
{"type":"accepted","at":"2027-01-11T12:32:00Z","ticket":"R3","staff":"chitra"}
{"type":"opened","at":"2027-01-11T12:35:00Z","ticket":"T2","client":"thames","skill":"network","month":"2027-01","promised_minutes":120,"effort_minutes":30}
