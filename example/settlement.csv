payment,attempt,from,step,status,at
P5,1,settlement,credit,succeeded,2027-01-07T10:00:00Z
