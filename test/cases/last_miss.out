Standing at 2027-01-11T13:00:00Z

client  month    promise  tickets  met  missed  allowed  standing
rhein   2027-01      60%        3    3       0        1  1 miss left
thames  2027-01     100%        2    1       1        0  broken by 1

No ticket is unfinished.
