Attendance for 2027-01-06, with the corrections in effect at 2027-01-06 16:00

S1 Ada Novak
  morning    P  present: arrived at 08:38
    arrival A1 at 08:38
  afternoon  L  late: arrived at 13:06, after the start at 13:00
    arrival A7 at 13:06

S2 Ben Okafor
  morning    U  unexcused absence: arrived at 09:50, after roll call closed at 09:15; no excuse from 08:45
    arrival A3 at 09:50
  afternoon  P  present: arrived at 12:55
    arrival A5 at 12:55

S3 Chloe Tan
  morning    E  excused absence: arrived at 10:20, after roll call closed at 09:15; all the time missed is excused
    arrival A4 at 10:20
    excuse E1 from 00:00 to the end of 2027-01-06 (dentist), now from 08:30 to 10:30
      correction C3, effective 09:00: from 08:30 to 10:30 [applies]
  afternoon  U  unexcused absence: no arrival; no excuse from 13:00
    excuse E1 from 00:00 to the end of 2027-01-06 (dentist), now from 08:30 to 10:30, outside this session
      correction C3, effective 09:00: from 08:30 to 10:30 [applies]

S4 Dev Patel
  morning    P  present: arrived at 08:40
    arrival A2 at 09:40, now at 08:40
      correction C1, effective 14:00: at 08:40 (seen in class) [applies]
      correction C2, effective 11:00: at 09:04 [overruled by C1]
  afternoon  P  present: arrived at 12:58
    arrival A6 at 12:58
