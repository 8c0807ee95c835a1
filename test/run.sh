#!/bin/sh
# Takes the built program, $PROGRAM, through its commands. It runs in an empty folder.
set -eu

cat > january.csv <<'END'
kind,supplier,number,date,due,amount
invoice,Acme,A-1,2027-01-01,2027-01-05,100.10
invoice,Acme,a1,2027-01-03,2027-01-05,100.10
credit,Acme,C-1,2027-01-02,,30.05
END

"$PROGRAM" books init
"$PROGRAM" books add january.csv | grep -q '^held a1 from Acme'
"$PROGRAM" books invoices | grep -qx 'Acme,A-1,2027-01-01,2027-01-05,100.10,open,'
