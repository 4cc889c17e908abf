Standing at 2027-01-11T09:40:00Z

client  month    promise  tickets  met  missed  allowed  standing
rhein   2027-01      60%        1    0       0        0  no misses left
thames  2027-01     100%        1    0       0        0  no misses left

ticket  client  skill    minutes  due                   state
T       thames  billing   10/120  -                     paused for a question
R       rhein   network    0/120  2027-01-11T11:40:00Z  waiting, with nobody qualified on duty, expected to be late: nobody qualified is free soon enough to finish it in time
