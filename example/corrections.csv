id,kind,record,effective,action,time,from,to,note
C1,arrival,A2,2027-01-06 14:00,change,2027-01-06 08:40,,,seen in class
C2,arrival,A2,2027-01-06 11:00,change,2027-01-06 09:04,,,
C3,excuse,E1,2027-01-06 09:00,change,,2027-01-06 08:30,2027-01-06 10:30,
