#!/bin/sh
# Runs the built program on many payments, and on one payment with many attempts.
set -eu

cat > table.csv <<END
step,authorities,inquire_after,inquire_every,escalate_after
debit,sending_bank settlement,90s,15m,2h
credit,receiving_bank settlement,90s,15m,2h
reversal,sending_bank,5m,1h,24h
END

# Every payment is debited. A quarter each are credited, refused, disputed and left in silence.
header=payment,attempt,from,step,status,at
awk -v count="${PAYMENTS:-200000}" 'BEGIN {
  at = ",2027-01-07T10:00:00Z"
  for (i = 0; i < count; i++) {
    print "P" i ",1,us,debit,requested" at
    print "P" i ",1,sending_bank,debit,succeeded" at
    if (i % 4 == 0 || i % 4 == 2) print "P" i ",1,receiving_bank,credit,succeeded" at
    if (i % 4 == 1 || i % 4 == 2) print "P" i ",1,settlement,credit,failed" at
  }
  for (i = 1; i <= count; i++) print "LONG," i ",sending_bank,debit,failed" at
}' > rows
{ echo $header; cat rows; } > messages.csv
{ echo $header; sort -r rows rows; } > reordered.csv

now=2027-01-07T10:05:00Z
"$PROGRAM" table.csv messages.csv --now $now > out
"$PROGRAM" table.csv reordered.csv --now $now | cmp - out

count=${PAYMENTS:-200000}
for verdict in 'paid done' 'reversal_due reverse' 'conflict escalate' 'credit_unknown inquire'; do
  test "$(grep -c " $verdict:" out)" = $((count / 4))
done
grep -qx "LONG failed retry: attempt $((count + 1)) may be sent" out
test "$("$PROGRAM" table.csv messages.csv --now $now --json | wc -l)" -eq $((count + 1))

# Once every payment is old, only those that are open are printed. Until then, they all are.
"$PROGRAM" table.csv messages.csv --now $now --since 2027-01-07T10:00:00Z | cmp - out
"$PROGRAM" table.csv reordered.csv --now $now --since $now > recent
{ grep -v -e ' paid done:' -e '^LONG ' out; echo "($((count / 4 + 1)) left out)"; } | cmp - recent

# Every dispute is ruled on, one of them by many people. So is a payment that fails many times,
# and is then paid as many.
awk -v count="$count" -v header="$header" 'BEGIN {
  print header > "twice.csv"
  print "payment,attempt,ruling,by"
  for (i = 1; i <= count; i++) {
    print "TWICE," i ",settlement,debit,failed,2027-01-07T10:00:00Z" > "twice.csv"
  }
  for (i = 0; i < count; i++) {
    print "TWICE," count + i + 1 ",settlement,credit,succeeded,2027-01-07T10:00:00Z" > "twice.csv"
    print "P2,1,overrule settlement credit failed,op" i
    for (person = 1; person <= 2; person++) {
      print "TWICE," count + i + 1 ",close paid_twice,op" person
      if (i % 4 == 2) print "P" i ",1,overrule settlement credit failed,op" person
    }
  }
}' > rulings.csv
"$PROGRAM" table.csv messages.csv twice.csv --now $now --rulings rulings.csv > out
test "$(grep -c ' paid done:' out)" = $((count / 2))
test "$(grep -c ' ruling: ' out)" = $((count + count / 4))
grep -qx "TWICE closed done: attempt $((2 * count)) was put right by hand" out
"$PROGRAM" table.csv messages.csv twice.csv --now $now --rulings rulings.csv --json > out
test "$(tr , '\n' < out | grep -c '"in_force":true')" = $((count + count / 4))

# One payment whose attempts are all open, with quoted cells, and then a line break in its last row.
awk -v count="$count" -v header="$header" 'BEGIN {
  print header ",note"
  for (i = 1; i <= count; i++) print "OPEN," i ",us,debit,requested,2027-01-07T10:00:00Z,\"a, b\""
}' > open.csv
test "$("$PROGRAM" table.csv open.csv --now $now | grep -c '^  also debit_unknown ')" = $((count - 1))

printf 'OPEN,1,us,debit,requested,2027-01-07T10:00:00Z,"a\nb"\n' >> open.csv
code=0
"$PROGRAM" table.csv open.csv --now $now > out 2> err || code=$?
test "$code" = 2
test ! -s out
grep -q "open.csv: line $((count + 2)): .*line break" err
