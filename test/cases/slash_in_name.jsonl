{"type":"open","ticket":"A","client":"gold","skill":"app","at":"2027-01-11T09:00:00Z","severity":"urgent"}
{"type":"open","ticket":"B","client":"gold/asia","skill":"app","at":"2027-01-11T09:00:00Z"}
{"type":"finish","ticket":"A","at":"2027-01-11T09:30:00Z"}
{"type":"finish","ticket":"B","at":"2027-01-11T09:30:00Z"}
