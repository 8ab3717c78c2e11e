time,event,who,source,relay,language
2027-01-07 09:00:00,console_on,north,floor,,sme
2027-01-07 09:00:00,console_on,south,,north,sma
2027-01-07 09:00:30,console_on,north,floor,,nob
2027-01-07 09:06:08,console_on,north,floor,,sme
2027-01-07 09:07:22,console_on,north,floor,,nob
2027-01-07 09:08:55,console_on,north,floor,,sme
