time,event,who,item
2027-01-07 09:00:00,chair,Tom Nilsen,
2027-01-07 09:00:00,agenda,,1/27 Reindeer grazing
2027-01-07 09:09:00,agenda,,2/27 Language funding
2027-01-07 09:13:00,adjourn,,
