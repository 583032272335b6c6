#!/bin/sh
# Starts several runs of the built program, $PROGRAM, at once on a real disk. Only one may deduct,
# and only one may record a notice.
set -eu

mkdir mag
printf 'issue,date,counts_as\n1,2027-01-01,2\n' > mag/issues.csv
printf 'subscriber,name,address\nann,Ann,1 Elm St\n' > mag/subscribers.csv
printf 'subscription,subscriber,start,issues\nS1,ann,2027-01-01,6\n' > mag/subscriptions.csv
printf 'subscriber,first_day,last_day\n' > mag/suspensions.csv
printf 'mailing,subscriber,issue,charged\n' > mag/mailings.csv

runs=
for run in 1 2 3 4 5 6; do
  "$PROGRAM" send mag 1 > "run$run.txt" &
  runs="$runs $!"
done
for run in $runs; do wait "$run"; done

test "$(cat run*.txt | grep -c 'is recorded as sent')" = 1
test "$(cat run*.txt | grep -c 'was already mailed')" = 5
printf 'mailing,subscriber,issue,charged\n1,ann,1,2\n' | diff - mag/mailings.csv
grep -q '^ann,Ann,1 Elm St,1,current,2' mag/out/mailing-list-2027-01-01.csv
grep -q '^ann,Ann,6,2,4' mag/out/entitlements.csv

printf 'subscription,subscriber,start,issues\nS1,ann,2027-01-01,2\n' > mag/subscriptions.csv
runs=
for run in 1 2 3 4 5 6; do
  "$PROGRAM" remind mag > "run$run.txt" &
  runs="$runs $!"
done
for run in $runs; do wait "$run"; done

test "$(cat run*.txt | grep -c '^Recorded 1 notice')" = 1
test "$(cat run*.txt | grep -c '^Already recorded 1 notice')" = 5
printf 'mailing,subscriber,notice,ends_with,bought\n1,ann,final,1,2\n' | diff - mag/notices.csv
grep -q '^ann,Ann,1 Elm St,final,1' mag/out/notices-2027-01-01.csv
