time,event,who,language
2027-01-07 09:00:00,speaks,Tom Nilsen,nob
2027-01-07 09:00:00,speaks,Máret Sara,sme
2027-01-07 09:00:00,speaks,Nils Utsi,nob
2027-01-07 09:00:00,speaks,Åsa Joma,sma
2027-01-07 09:00:05,request,Máret Sara,
2027-01-07 09:00:20,speech,Máret Sara,
2027-01-07 09:03:00,request,Nils Utsi,
2027-01-07 09:06:05,reply,Nils Utsi,
2027-01-07 09:07:20,reply,Máret Sara,
2027-01-07 09:08:30,end,Máret Sara,
2027-01-07 09:09:10,speech,Åsa Joma,
