[{"type":"opened","at":"2027-01-04T09:00:00Z","ticket":"T1","client":"gold","skill":"app","month":"2027-01","promised_minutes":240,"effort_minutes":30},{"type":"regraded","at":"2027-01-04T09:00:00Z","ticket":"T1","was":"standard","severity":"critical","used_minutes":0,"promised_minutes":30},{"type":"finished","at":"2027-01-04T09:00:00Z","ticket":"T1","used_minutes":0,"is_late":false,"misses_left":0}]
