{"accept_minutes":10,"late_share":25,"skills":{"app":60,"db":60,"net":60},"shifts":{"all":{"zone":"UTC","hours":["mon-sun 00:00-24:00"]}},"clients":{"gold":{"share":100,"within_hours":1.5,"calendar":{"zone":"UTC","hours":["mon-sun 00:00-24:00"]}},"bulk":{"share":50,"within_hours":8,"calendar":{"zone":"UTC","hours":["mon-sun 00:00-24:00"]}}},"staff":{"asha":{"shift":"all","skills":["app","db"]},"bala":{"shift":"all","skills":["app","net"]}}}
