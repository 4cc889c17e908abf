{"accept_minutes":10,"late_share":25,"skills":{"app":30,"db":60,"net":20},"clients":{"gold":{"share":50,"within_hours":4,"calendar":{"zone":"UTC","hours":["mon-fri 09:00-17:00"]},"severities":{"urgent":{"share":100,"within_hours":1}}}},"shifts":{"day":{"zone":"UTC","hours":["mon-fri 09:00-17:00"]},"eve":{"zone":"UTC","hours":["mon-fri 17:00-23:00"]}},"staff":{"asha":{"shift":"day","skills":["app","db"]},"meera":{"shift":"eve","skills":["net"]}}}
