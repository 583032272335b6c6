#!/bin/sh
# Runs the built program, $PROGRAM, on ten years of a monthly with 10,000 subscribers. They all
# started with issue 11, and every tenth one has just had that start moved back to issue 1.
# Every past mailing's list is in out/, so each run reads a million rows back.
set -eu

mkdir -p mag/out
cd mag
awk 'BEGIN {
  print "issue,date,counts_as" > "issues.csv"
  print "subscriber,name,address" > "subscribers.csv"
  print "subscription,subscriber,start,issues" > "subscriptions.csv"
  print "subscriber,first_day,last_day" > "suspensions.csv"
  print "mailing,subscriber,issue,charged" > "mailings.csv"
  for (n = 1; n <= 120; n++) {
    printf "%d,%d-%02d-01,1\n", n, 2017 + int((n - 1) / 12), (n - 1) % 12 + 1 > "issues.csv"
  }
  for (s = 1; s <= 10000; s++) {
    printf "r%d,Reader %d,%d High St\n", s, s, s > "subscribers.csv"
    printf "s%d,r%d,2017-%s-01,130\n", s, s, (s % 10 ? "11" : "01") > "subscriptions.csv"
  }
  for (n = 11; n < 120; n++) {
    list = sprintf("out/mailing-list-%d-%02d-01.csv", 2017 + int((n - 1) / 12), (n - 1) % 12 + 1)
    print "subscriber,name,address,issue,kind,charged" > list
    for (s = 1; s <= 10000; s++) {
      printf "%d,r%d,%d,1\n", n, s, n > "mailings.csv"
      printf "r%d,Reader %d,%d High St,%d,current,1\n", s, s, s, n > list
    }
    close(list)
  }
}'

"$PROGRAM" preview . 120 > ../preview.txt
grep -q 'would send 20,*000 copies (10,*000 back issues) to 10,*000 subscribers' ../preview.txt
"$PROGRAM" send . 120 | grep -q 'is recorded as sent'
"$PROGRAM" send . 120 | grep -q 'was already mailed'
test "$(wc -l < mailings.csv)" -eq 1110001
test "$(wc -l < out/mailing-list-2026-12-01.csv)" -eq 20001
test "$(grep -c ',130,110,20' out/entitlements.csv)" -eq 9000
test "$(grep -c ',130,120,10' out/entitlements.csv)" -eq 1000

# Issues 118 and 119 swap dates, so 118's list replaces that of 119, which is kept and still checked.
cp out/mailing-list-2026-11-01.csv ../list-of-119.csv
sed 's/^118,2026-10/118,2026-11/; s/^119,2026-11/119,2026-10/' issues.csv > ../swapped.csv
mv ../swapped.csv issues.csv
"$PROGRAM" send . 118 | grep -q '^Kept the earlier list as out/kept-list-2026-11-01-1.csv'
cmp ../list-of-119.csv out/kept-list-2026-11-01-1.csv

grep -v '^119,r10000,' mailings.csv > ../fewer.csv
mv ../fewer.csv mailings.csv
status=0
"$PROGRAM" send . 120 2> ../refusal.txt || status=$?
test "$status" -eq 1
grep -q 'kept-list-2026-11-01-1.csv lists a copy .*(subscriber r10000, issue 119)' ../refusal.txt
