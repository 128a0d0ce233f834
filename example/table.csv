step,authorities,inquire_after,inquire_every,escalate_after
debit,sending_bank settlement,90s,15m,2h
credit,receiving_bank settlement,90s,15m,2h
reversal,sending_bank settlement,5m,1h,24h
