time,event,mic,who
2027-01-07 09:00:00,seat,1,Tom Nilsen
2027-01-07 09:00:00,seat,7,Máret Sara
2027-01-07 09:00:00,seat,8,Nils Utsi
2027-01-07 09:00:00,lectern,L,
2027-01-07 09:09:00,seat,8,Åsa Joma
