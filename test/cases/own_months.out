Standing at 2027-01-31T23:30:00Z

client  month    promise  tickets  met  missed  allowed  standing
thames  2027-01     100%        1    0       0        0  no misses left
rhein   2027-02      60%        1    0       0        0  no misses left

ticket  client  skill    minutes  due                   state
R       rhein   billing    0/120  2027-02-01T09:00:00Z  waiting, with nobody qualified on duty
T       thames  billing    0/120  2027-02-01T11:00:00Z  waiting, with nobody qualified on duty
