payment,attempt,from,step,status,at
P1,1,us,debit,requested,2027-01-07T10:00:00Z
P1,1,receiving_bank,credit,succeeded,2027-01-07T10:00:03Z
P1,1,sending_bank,debit,succeeded,2027-01-07T10:00:01Z
P2,1,sending_bank,debit,succeeded,2027-01-07T10:01:00Z
P2,1,network,credit,timeout,2027-01-07T10:01:30Z
P3,1,sending_bank,debit,succeeded,2027-01-07T10:02:00Z
P3,1,receiving_bank,credit,failed,2027-01-07T10:02:02Z
P4,1,sending_bank,debit,failed,2027-01-07T10:03:00Z
P5,1,sending_bank,debit,succeeded,2027-01-07T09:00:00Z
P5,1,receiving_bank,credit,failed,2027-01-07T09:00:02Z
P6,1,us,debit,requested,2027-01-07T10:09:00Z
P7,1,network,debit,timeout,2027-01-07T07:00:00Z
