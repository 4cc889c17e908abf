Standing at 2027-01-11T11:05:00Z

client       month    promise  tickets  met  missed  allowed  standing
gold         2027-01      50%        1    0       0        0  no misses left
gold/high    2027-01      50%        1    0       1        0  broken by 1
gold/urgent  2027-01     100%        2    0       0        0  no misses left
plain        2027-01      50%        1    0       0        0  no misses left

ticket  client       skill  minutes  due                   state
H2      gold/urgent  app       5/65  2027-01-11T12:05:00Z  offered to asha
P1      plain        app      5/120  2027-01-11T13:00:00Z  waiting
S1      gold/urgent  app       5/65  2027-01-11T12:05:00Z  waiting
S2      gold         app      0/240  2027-01-11T15:05:00Z  waiting
