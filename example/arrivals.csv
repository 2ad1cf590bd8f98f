id,student,time
A1,S1,2027-01-06 08:38
A2,S4,2027-01-06 09:40
A3,S2,2027-01-06 09:50
A4,S3,2027-01-06 10:20
A5,S2,2027-01-06 12:55
A6,S4,2027-01-06 12:58
A7,S1,2027-01-06 13:06
