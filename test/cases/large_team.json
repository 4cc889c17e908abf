{"accept_minutes":10,"late_share":5,"skills":{"app":30},"clients":{"gold":{"share":100,"within_hours":4,"calendar":{"zone":"UTC","hours":["mon-sun 00:00-24:00"]}},"bulk":{"share":0,"within_hours":1,"calendar":{"zone":"UTC","hours":["mon-sun 00:00-24:00"]}}},"shifts":{"all":{"zone":"UTC","hours":["mon-sun 00:00-24:00"]}},"staff":{"p1":{"shift":"all","skills":["app"]},"p2":{"shift":"all","skills":["app"]},"p3":{"shift":"all","skills":["app"]},"p4":{"shift":"all","skills":["app"]},"p5":{"shift":"all","skills":["app"]},"p6":{"shift":"all","skills":["app"]},"p7":{"shift":"all","skills":["app"]},"p8":{"shift":"all","skills":["app"]},"p9":{"shift":"all","skills":["app"]},"p10":{"shift":"all","skills":["app"]},"p11":{"shift":"all","skills":["app"]},"p12":{"shift":"all","skills":["app"]},"p13":{"shift":"all","skills":["app"]}}}
