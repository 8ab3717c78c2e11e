time,event,who,item,source,language
2027-01-07 09:00:00,chair,Tom,,,
2027-01-07 09:00:00,agenda,,Budget,,
2027-01-07 09:00:00,speaks,Tom,,,sme
2027-01-07 09:00:00,speaks,Anne,,,sme
2027-01-07 09:00:00,speaks,Nils,,,sme
2027-01-07 09:00:00,console_on,north,,floor,nob
2027-01-07 09:00:00,console_on,south,,nob,sma
2027-01-07 09:01:00,speech,Anne,,,
2027-01-07 09:01:00,mic_on,Anne,,,
2027-01-07 09:02:00,mic_on,Tom,,,
2027-01-07 09:02:15,mic_off,Tom,,,
2027-01-07 09:05:00,reply,Nils,,,
2027-01-07 09:05:00,mic_on,Nils,,,
2027-01-07 09:05:10,mic_off,Anne,,,
2027-01-07 09:05:40,console_off,north,,,
2027-01-07 09:06:00,mic_off,Nils,,,
