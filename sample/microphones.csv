time,event,who
2027-01-07 09:00:00,mic_on,Tom Nilsen
2027-01-07 09:00:30,mic_on,Máret Sara
2027-01-07 09:00:45,mic_off,Tom Nilsen
2027-01-07 09:02:00,mic_on,Tom Nilsen
2027-01-07 09:02:15,mic_off,Tom Nilsen
2027-01-07 09:04:00,mic_off,Máret Sara
2027-01-07 09:04:05,mic_on,Máret Sara
2027-01-07 09:06:00,mic_off,Máret Sara
2027-01-07 09:06:10,mic_on,Nils Utsi
2027-01-07 09:07:25,mic_on,Máret Sara
2027-01-07 09:08:10,mic_off,Nils Utsi
2027-01-07 09:08:25,mic_off,Máret Sara
2027-01-07 09:09:00,mic_on,Tom Nilsen
2027-01-07 09:09:12,mic_off,Tom Nilsen
2027-01-07 09:09:15,mic_on,Åsa Joma
2027-01-07 09:12:45,mic_off,Åsa Joma
