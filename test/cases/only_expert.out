Standing at 2027-01-11T12:00:00Z

client  month    promise  tickets  met  missed  allowed  standing
bulk    2027-01      50%        1    0       1        0  broken by 1
gold    2027-01     100%        1    1       0        0  no misses left

No ticket is unfinished.
