time,event,desk,ticket,service
2027-01-04 09:00,opened,2,,food
2027-01-04 09:02,opened,1,,housing
2027-01-04 09:03,started,1,H1,
2027-01-04 09:05,started,2,F1,
2027-01-04 09:13,finished,2,F1,
2027-01-04 09:19,finished,1,H1,
2027-01-04 09:20,started,2,F2,
2027-01-04 09:22,returned,1,H2,
2027-01-04 09:23,started,1,H3,
2027-01-04 09:31,finished,2,F2,
2027-01-04 09:32,started,2,F3,
2027-01-04 09:34,finished,1,H3,
2027-01-04 09:35,started,1,H5,
2027-01-04 09:40,finished,2,F3,
2027-01-04 09:42,started,2,F5,
2027-01-04 09:48,finished,1,H5,
2027-01-04 09:51,started,1,H4,
2027-01-04 09:52,finished,2,F5,
2027-01-04 10:06,referred,1,H4,food
2027-01-04 10:10,started,2,H4,
2027-01-04 10:22,finished,2,H4,
2027-01-04 10:30,closed,1,,
2027-01-04 10:30,closed,2,,
