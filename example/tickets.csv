time,event,ticket,service,language,desk,replaces
2027-01-04 09:00,issued,H1,housing,Spanish,,
2027-01-04 09:02,issued,H2,housing,Somali,,
2027-01-04 09:02,called,H1,,,1,
2027-01-04 09:04,issued,F1,food,,,
2027-01-04 09:05,called,F1,,,2,
2027-01-04 09:06,issued,H3,housing,English,,
2027-01-04 09:10,issued,F2,food,Spanish,,
2027-01-04 09:14,called,F2,,,2,
2027-01-04 09:16,issued,F3,food,,,
2027-01-04 09:20,called,H2,,,1,
2027-01-04 09:23,called,H3,,,1,
2027-01-04 09:25,reissued,H4,,,,H2
2027-01-04 09:28,issued,H5,housing,,,
2027-01-04 09:32,called,F3,,,2,
2027-01-04 09:33,issued,F4,food,Vietnamese,,
2027-01-04 09:35,called,H5,,,1,
2027-01-04 09:41,issued,F5,food,,,
2027-01-04 09:42,called,F5,,,2,
2027-01-04 09:50,called,H4,,,1,
2027-01-04 10:10,called,H4,,,2,
2027-01-04 10:15,left,F4,,,,
