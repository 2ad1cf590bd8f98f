id,student,from,to,note
E1,S3,2027-01-06,2027-01-06,dentist
