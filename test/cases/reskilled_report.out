Standing at 2027-01-11T12:16:00Z

client  month    promise  tickets  met  missed  allowed  standing
gold    2027-01      50%        2    0       0        1  1 miss left

ticket  client  skill  minutes  due                   state
T1      gold    db     196/240  2027-01-11T13:00:00Z  with asha
T2      gold    app      1/240  2027-01-11T16:15:00Z  waiting
