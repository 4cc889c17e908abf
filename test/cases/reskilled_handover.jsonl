{"type":"open","at":"2027-01-11T09:00:00Z","ticket":"A","client":"thames","skill":"billing"}
{"type":"accept","at":"2027-01-11T09:01:00Z","ticket":"A","staff":"asha"}
{"type":"open","at":"2027-01-11T09:10:00Z","ticket":"B","client":"thames","skill":"billing"}
{"type":"reskill","at":"2027-01-11T09:20:00Z","ticket":"A","skill":"network"}
