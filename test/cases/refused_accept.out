{"type":"opened","at":"2027-01-11T08:00:00Z","ticket":"P0","client":"plain","skill":"app","month":"2027-01","promised_minutes":120,"effort_minutes":30}
{"type":"finished","at":"2027-01-11T08:00:00Z","ticket":"P0","used_minutes":0,"is_late":false,"misses_left":0}
{"type":"opened","at":"2027-01-11T09:00:00Z","ticket":"P1","client":"plain","skill":"app","month":"2027-01","promised_minutes":120,"effort_minutes":30}
{"type":"refused","at":"2027-01-11T09:00:00Z","line":4,"reason":"P1 isn't on offer to nobody"}
{"type":"opened","at":"2027-01-11T09:00:00Z","ticket":"G1","client":"gold","skill":"app","month":"2027-01","promised_minutes":120,"effort_minutes":30}
{"type":"offered","at":"2027-01-11T09:00:00Z","ticket":"G1","staff":"asha","used_minutes":0,"due":"2027-01-11T11:00:00Z","misses_left":0,"reason":"its contract has no misses left, so it goes before P1, which is otherwise equal"}
