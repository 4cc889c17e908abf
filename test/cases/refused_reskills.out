{"type":"opened","at":"2027-01-11T09:00:00Z","ticket":"T1","client":"gold","skill":"net","month":"2027-01","promised_minutes":240,"effort_minutes":20}
{"type":"refused","at":"2027-01-11T09:01:00Z","line":2,"reason":"there's no ticket T9"}
{"type":"refused","at":"2027-01-11T09:02:00Z","line":3,"reason":"there's no skill web"}
{"type":"refused","at":"2027-01-11T09:03:00Z","line":4,"reason":"T1 already has skill net"}
{"type":"finished","at":"2027-01-11T09:04:00Z","ticket":"T1","used_minutes":4,"is_late":false,"misses_left":0}
{"type":"refused","at":"2027-01-11T09:05:00Z","line":6,"reason":"T1 is already finished"}
