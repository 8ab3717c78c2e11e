time,event,mic
2027-01-07 09:00:00,mic_on,1
2027-01-07 09:00:20,mic_off,1
2027-01-07 09:00:30,mic_on,L
2027-01-07 09:06:05,mic_on,8
2027-01-07 09:07:10,mic_off,8
2027-01-07 09:08:25,mic_off,L
2027-01-07 09:09:15,mic_on,8
2027-01-07 09:12:45,mic_off,8
