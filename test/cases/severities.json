{"accept_minutes":10,"late_share":25,"skills":{"app":30},"clients":{"gold":{"share":50,"within_hours":4,"calendar":{"zone":"UTC","hours":["mon-fri 09:00-17:00"]},"severities":{"urgent":{"share":100,"within_hours":1},"high":{"share":50,"within_hours":2}}},"plain":{"share":50,"within_hours":2,"calendar":{"zone":"UTC","hours":["mon-fri 09:00-17:00"]}}},"shifts":{"day":{"zone":"UTC","hours":["mon-fri 09:00-17:00"]}},"staff":{"asha":{"shift":"day","skills":["app"]}}}
