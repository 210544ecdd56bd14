time,event,interpreter,ticket,language
2027-01-04 09:00,on,Lucia,,Spanish;Portuguese
2027-01-04 09:02,assigned,Lucia,H1,
2027-01-04 09:19,assigned,Lucia,F2,
2027-01-04 09:31,released,Lucia,,
2027-01-04 09:45,on,Amal,,Somali;Arabic
2027-01-04 09:50,assigned,Amal,H4,
2027-01-04 10:22,released,Amal,,
2027-01-04 10:30,off,Amal,,
2027-01-04 10:30,off,Lucia,,
