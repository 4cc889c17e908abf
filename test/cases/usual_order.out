{"type":"opened","at":"2027-01-11T09:00:00Z","ticket":"G1","client":"gold","skill":"app","month":"2027-01","promised_minutes":240,"effort_minutes":30}
{"type":"opened","at":"2027-01-11T09:00:00Z","ticket":"G2","client":"gold","skill":"app","month":"2027-01","promised_minutes":240,"effort_minutes":30}
{"type":"opened","at":"2027-01-11T09:00:00Z","ticket":"G3","client":"gold","skill":"app","month":"2027-01","promised_minutes":240,"effort_minutes":30}
{"type":"opened","at":"2027-01-11T09:00:00Z","ticket":"G4","client":"gold","skill":"app","month":"2027-01","promised_minutes":240,"effort_minutes":30}
{"type":"opened","at":"2027-01-11T09:00:00Z","ticket":"G5","client":"gold","skill":"app","month":"2027-01","promised_minutes":240,"effort_minutes":30}
{"type":"opened","at":"2027-01-11T09:00:00Z","ticket":"G6","client":"gold","skill":"app","month":"2027-01","promised_minutes":240,"effort_minutes":30}
{"type":"opened","at":"2027-01-11T09:00:00Z","ticket":"G7","client":"gold","skill":"app","month":"2027-01","promised_minutes":240,"effort_minutes":30}
{"type":"opened","at":"2027-01-11T09:00:00Z","ticket":"G8","client":"gold","skill":"app","month":"2027-01","promised_minutes":240,"effort_minutes":30}
{"type":"opened","at":"2027-01-11T09:00:00Z","ticket":"G9","client":"gold","skill":"app","month":"2027-01","promised_minutes":240,"effort_minutes":30}
{"type":"opened","at":"2027-01-11T09:00:00Z","ticket":"G10","client":"gold","skill":"app","month":"2027-01","promised_minutes":240,"effort_minutes":30}
{"type":"opened","at":"2027-01-11T09:00:00Z","ticket":"G11","client":"gold","skill":"app","month":"2027-01","promised_minutes":240,"effort_minutes":30}
{"type":"opened","at":"2027-01-11T09:00:00Z","ticket":"L2","as_of":"2027-01-11T07:30:00Z","client":"bulk","skill":"app","month":"2027-01","promised_minutes":60,"effort_minutes":30}
{"type":"late","at":"2027-01-11T09:00:00Z","ticket":"L2","client":"bulk","misses_left":0}
{"type":"opened","at":"2027-01-11T09:00:00Z","ticket":"L1","as_of":"2027-01-11T07:00:00Z","client":"bulk","skill":"app","month":"2027-01","promised_minutes":60,"effort_minutes":30}
{"type":"late","at":"2027-01-11T09:00:00Z","ticket":"L1","client":"bulk","misses_left":0}
{"type":"offered","at":"2027-01-11T09:00:00Z","ticket":"L1","staff":"p1","used_minutes":120,"misses_left":0,"reason":"late tickets keep 5% of the app staff, and had 0 of 13"}
{"type":"offered","at":"2027-01-11T09:00:00Z","ticket":"G1","staff":"p2","used_minutes":0,"due":"2027-01-11T13:00:00Z","misses_left":0,"reason":"it's next in the plan, and can be on time"}
{"type":"offered","at":"2027-01-11T09:00:00Z","ticket":"G2","staff":"p3","used_minutes":0,"due":"2027-01-11T13:00:00Z","misses_left":0,"reason":"it's next in the plan, and can be on time"}
{"type":"offered","at":"2027-01-11T09:00:00Z","ticket":"G3","staff":"p4","used_minutes":0,"due":"2027-01-11T13:00:00Z","misses_left":0,"reason":"it's next in the plan, and can be on time"}
{"type":"offered","at":"2027-01-11T09:00:00Z","ticket":"G4","staff":"p5","used_minutes":0,"due":"2027-01-11T13:00:00Z","misses_left":0,"reason":"it's next in the plan, and can be on time"}
{"type":"offered","at":"2027-01-11T09:00:00Z","ticket":"G5","staff":"p6","used_minutes":0,"due":"2027-01-11T13:00:00Z","misses_left":0,"reason":"it's next in the plan, and can be on time"}
{"type":"offered","at":"2027-01-11T09:00:00Z","ticket":"G6","staff":"p7","used_minutes":0,"due":"2027-01-11T13:00:00Z","misses_left":0,"reason":"it's next in the plan, and can be on time"}
{"type":"offered","at":"2027-01-11T09:00:00Z","ticket":"G7","staff":"p8","used_minutes":0,"due":"2027-01-11T13:00:00Z","misses_left":0,"reason":"it's next in the plan, and can be on time"}
{"type":"offered","at":"2027-01-11T09:00:00Z","ticket":"G8","staff":"p9","used_minutes":0,"due":"2027-01-11T13:00:00Z","misses_left":0,"reason":"it's next in the plan, and can be on time"}
{"type":"offered","at":"2027-01-11T09:00:00Z","ticket":"G9","staff":"p10","used_minutes":0,"due":"2027-01-11T13:00:00Z","misses_left":0,"reason":"it's next in the plan, and can be on time"}
{"type":"offered","at":"2027-01-11T09:00:00Z","ticket":"G10","staff":"p11","used_minutes":0,"due":"2027-01-11T13:00:00Z","misses_left":0,"reason":"it's next in the plan, and can be on time"}
{"type":"offered","at":"2027-01-11T09:00:00Z","ticket":"G11","staff":"p12","used_minutes":0,"due":"2027-01-11T13:00:00Z","misses_left":0,"reason":"it's next in the plan, and can be on time"}
{"type":"offered","at":"2027-01-11T09:00:00Z","ticket":"L2","staff":"p13","used_minutes":90,"misses_left":0,"reason":"it's late, and there's nothing more pressing to do"}
