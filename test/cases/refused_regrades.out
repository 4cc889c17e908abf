{"type":"refused","at":"2027-01-11T09:00:00Z","line":1,"reason":"gold has no severity low"}
{"type":"refused","at":"2027-01-11T09:00:00Z","line":2,"reason":"plain has no severity urgent"}
{"type":"opened","at":"2027-01-11T09:00:00Z","ticket":"T1","client":"gold","skill":"app","month":"2027-01","promised_minutes":240,"effort_minutes":30}
{"type":"refused","at":"2027-01-11T09:00:00Z","line":4,"reason":"T1 already has severity standard"}
{"type":"refused","at":"2027-01-11T09:00:00Z","line":5,"reason":"gold has no severity low"}
{"type":"refused","at":"2027-01-11T09:00:00Z","line":6,"reason":"there's no ticket T9"}
{"type":"finished","at":"2027-01-11T09:00:00Z","ticket":"T1","used_minutes":0,"is_late":false,"misses_left":0}
{"type":"refused","at":"2027-01-11T09:00:00Z","line":8,"reason":"T1 is already finished"}
