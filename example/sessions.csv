session,starts,roll_closes,ends,present,late,excused,unexcused
morning,08:45,09:15,12:00,P,L,E,U
afternoon,13:00,13:15,15:30,P,L,E,U
