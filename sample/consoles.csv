time,event,who,source,language
2027-01-07 09:00:00,console_on,booth 1,floor,sme
2027-01-07 09:00:00,console_on,booth 2,nob,sma
2027-01-07 09:00:30,console_on,booth 1,floor,nob
2027-01-07 09:03:10,console_off,booth 1,,
2027-01-07 09:03:30,console_on,booth 1,floor,nob
2027-01-07 09:06:08,console_on,booth 1,floor,sme
2027-01-07 09:07:22,console_on,booth 1,floor,nob
2027-01-07 09:08:55,console_on,booth 1,floor,sme
2027-01-07 09:09:13,console_on,booth 2,floor,nob
2027-01-07 09:09:13,console_off,booth 1,,
2027-01-07 09:09:25,console_on,booth 1,nob,sme
