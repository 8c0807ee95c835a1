#!/bin/sh
# Takes the built program, $PROGRAM, through a run. It runs in an empty folder.
set -eu

cat > january.csv <<'END'
kind,supplier,number,date,due,amount
invoice,Acme,A-1,2020-01-01,2020-01-05,100.10
invoice,Acme,a1,2020-01-03,2020-01-05,100.10
credit,Acme,C-1,2020-01-02,,30.05
END

"$PROGRAM" books init
"$PROGRAM" books add january.csv | grep -q '^held a1 from Acme'
"$PROGRAM" books invoices | grep -qx 'Acme,A-1,2020-01-01,2020-01-05,100.10,open,'

# Of several runs at once, one pays. The ledger keeps its permissions.
chmod 600 books/ledger.json
for n in 1 2 3 4 5 6; do "$PROGRAM" books pay > "out.$n" & done
wait
test "$(cat out.* | grep -cx 'nothing is due')" = 5
test "$(ls books/outbox)" = run-000001.csv
grep -qx 'total,run-000001,.*,70.05' books/outbox/run-000001.csv
test "$(stat -c %a books/ledger.json)" = 600
