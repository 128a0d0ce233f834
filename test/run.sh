#!/bin/sh
# Tests the output and exit codes of the built program, $PROGRAM. It runs in an empty folder.
set -eu

cat > table.csv <<END
step,authorities,inquire_after,inquire_every,escalate_after
debit,sending_bank,90s,15m,2h
credit,receiving_bank,90s,15m,2h
reversal,sending_bank,5m,1h,24h
END

cat > messages.csv <<END
payment,attempt,from,step,status,at
P1,1,sending_bank,debit,failed,2027-01-07T10:00:00Z
END

"$PROGRAM" table.csv messages.csv > out
echo 'P1 failed retry: attempt 2 may be sent' | diff - out

code=0
"$PROGRAM" table.csv messages.csv missing.csv > out 2> err || code=$?
test "$code" = 2
test ! -s out
grep -q 'missing.csv: no such file or folder' err

# Advice that couldn't all be written mustn't pass for a finished run.
if [ -w /dev/full ]; then
  code=0
  "$PROGRAM" table.csv messages.csv > /dev/full 2> err || code=$?
  test "$code" = 3
  grep -q 'the output is incomplete' err
fi
