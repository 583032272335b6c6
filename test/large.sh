#!/bin/sh
# Runs the built program, $PROGRAM, on ten years of a monthly with 10,000 subscribers. They all
# started with issue 11, and every tenth one has just had that start moved back to issue 1.
set -eu

mkdir mag
cd mag
awk 'BEGIN {
  print "issue,date,counts_as" > "issues.csv"
  print "subscriber,name,address" > "subscribers.csv"
  print "subscription,subscriber,start,issues" > "subscriptions.csv"
  print "subscriber,first_day,last_day" > "suspensions.csv"
  print "mailing,subscriber,issue,charged" > "mailings.csv"
  for (n = 1; n <= 120; n++) {
    printf "%d,%d-%02d-01,1\n", n, 2017 + int((n - 1) / 12), (n - 1) % 12 + 1 > "issues.csv"
  }
  for (s = 1; s <= 10000; s++) {
    printf "r%d,Reader %d,%d High St\n", s, s, s > "subscribers.csv"
    printf "s%d,r%d,2017-%s-01,130\n", s, s, (s % 10 ? "11" : "01") > "subscriptions.csv"
  }
  for (n = 11; n < 120; n++) {
    for (s = 1; s <= 10000; s++) printf "%d,r%d,%d,1\n", n, s, n > "mailings.csv"
  }
}'

"$PROGRAM" preview . 120 > ../preview.txt
grep -q 'would send 20,*000 copies (10,*000 back issues) to 10,*000 subscribers' ../preview.txt
"$PROGRAM" send . 120 | grep -q 'is recorded as sent'
"$PROGRAM" send . 120 | grep -q 'was already mailed'
test "$(wc -l < mailings.csv)" -eq 1110001
test "$(wc -l < out/mailing-list-2026-12-01.csv)" -eq 20001
test "$(grep -c ',130,110,20' out/entitlements.csv)" -eq 9000
test "$(grep -c ',130,120,10' out/entitlements.csv)" -eq 1000
