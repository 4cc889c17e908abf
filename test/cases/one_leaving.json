{"accept_minutes":10,"late_share":25,"skills":{"app":120,"db":120},"clients":{"gold":{"share":100,"within_hours":2,"calendar":{"zone":"UTC","hours":["mon-sun 00:00-24:00"]}},"slow":{"share":100,"within_hours":8,"calendar":{"zone":"UTC","hours":["mon-sun 00:00-24:00"]}}},"shifts":{"day":{"zone":"UTC","hours":["mon-fri 04:30-12:30"]},"all":{"zone":"UTC","hours":["mon-sun 00:00-24:00"]}},"staff":{"asha":{"shift":"day","skills":["app"]},"bala":{"shift":"all","skills":["app","db"]},"chitra":{"shift":"all","skills":["app"]}}}
