Standing at 2027-01-11T13:40:00Z

client  month    promise  tickets  met  missed  allowed  standing
rhein   2027-01      60%        3    2       1        1  no misses left
thames  2027-01     100%        2    2       0        0  no misses left

No ticket is unfinished.
