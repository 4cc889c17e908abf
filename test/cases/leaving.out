Standing at 2027-01-11T17:10:00Z

client  month    promise  tickets  met  missed  allowed  standing
rhein   2027-01      60%        1    1       0        0  no misses left
thames  2027-01     100%        1    1       0        0  no misses left

No ticket is unfinished.
