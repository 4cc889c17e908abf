Standing at 2027-01-11T09:30:00Z

client       month    promise  tickets  met  missed  allowed  standing
gold/urgent  2027-01      90%        1    1       0        0  no misses left
gold/asia    2027-01      50%        1    1       0        0  no misses left

No ticket is unfinished.
