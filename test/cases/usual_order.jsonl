{"type":"open","at":"2027-01-11T09:00:00Z","ticket":"G1","client":"gold","skill":"app"}
{"type":"open","at":"2027-01-11T09:00:00Z","ticket":"G2","client":"gold","skill":"app"}
{"type":"open","at":"2027-01-11T09:00:00Z","ticket":"G3","client":"gold","skill":"app"}
{"type":"open","at":"2027-01-11T09:00:00Z","ticket":"G4","client":"gold","skill":"app"}
{"type":"open","at":"2027-01-11T09:00:00Z","ticket":"G5","client":"gold","skill":"app"}
{"type":"open","at":"2027-01-11T09:00:00Z","ticket":"G6","client":"gold","skill":"app"}
{"type":"open","at":"2027-01-11T09:00:00Z","ticket":"G7","client":"gold","skill":"app"}
{"type":"open","at":"2027-01-11T09:00:00Z","ticket":"G8","client":"gold","skill":"app"}
{"type":"open","at":"2027-01-11T09:00:00Z","ticket":"G9","client":"gold","skill":"app"}
{"type":"open","at":"2027-01-11T09:00:00Z","ticket":"G10","client":"gold","skill":"app"}
{"type":"open","at":"2027-01-11T09:00:00Z","ticket":"G11","client":"gold","skill":"app"}
{"type":"open","at":"2027-01-11T07:30:00Z","ticket":"L2","client":"bulk","skill":"app"}
{"type":"open","at":"2027-01-11T07:00:00Z","ticket":"L1","client":"bulk","skill":"app"}
