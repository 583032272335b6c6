#!/bin/sh
# Runs the built program, $PROGRAM, on a monthly with 10,000 subscribers, ten years' history, every
# past list in out/, and two years of calendar ahead. Equal shares of them end with each issue from
# 116 to 140, and each has had three notices in every earlier year.
set -eu

mkdir -p mag/out
cd mag
awk 'function day(n) { return sprintf("%d-%02d-01", 2017 + int((n - 1) / 12), (n - 1) % 12 + 1) }
BEGIN {
  print "issue,date,counts_as" > "issues.csv"
  print "subscriber,name,address" > "subscribers.csv"
  print "subscription,subscriber,start,issues" > "subscriptions.csv"
  print "subscriber,first_day,last_day" > "suspensions.csv"
  print "mailing,subscriber,issue,charged" > "mailings.csv"
  print "mailing,subscriber,notice,ends_with,bought" > "notices.csv"
  for (n = 1; n <= 144; n++) printf "%d,%s,1\n", n, day(n) > "issues.csv"
  for (s = 1; s <= 10000; s++) {
    printf "r%d,Reader %d,%d High St\n", s, s, s > "subscribers.csv"
    for (n = 12; n <= 108; n += 12) {
      printf "s%d-%d,r%d,%s,12\n", s, n, s, day(n - 11) > "subscriptions.csv"
      printf "%d,r%d,early,%d,%d\n", n - 3, s, n, n > "notices.csv"
      printf "%d,r%d,final,%d,%d\n", n, s, n, n > "notices.csv"
      printf "%d,r%d,lapsed,%d,%d\n", n + 1, s, n, n > "notices.csv"
    }
    printf "s%d,r%d,%s,%d\n", s, s, day(109), 8 + s % 25 > "subscriptions.csv"
  }
  for (n = 1; n <= 120; n++) {
    list = "out/mailing-list-" day(n) ".csv"
    print "subscriber,name,address,issue,kind,charged" > list
    for (s = 1; s <= 10000; s++) {
      if (n > 116 + s % 25) continue
      printf "%d,r%d,%d,1\n", n, s, n > "mailings.csv"
      printf "r%d,Reader %d,%d High St,%d,current,1\n", s, s, s, n > list
    }
    close(list)
  }
}'

"$PROGRAM" forecast . > ../forecast.txt
grep -q '^121  *2027-01-01  *8000  *0  *400$' ../forecast.txt
grep -q '^140  *2028-08-01  *400  *0  *400$' ../forecast.txt
grep -q '^144  *2028-12-01  *0  *0  *0$' ../forecast.txt
test "$(grep -c ' early$' ../forecast.txt)" -eq 1200

summary='2,400 notices after issue 120: 1,200 early, 400 final, 800 lapsed'
"$PROGRAM" remind . | grep -q "^Recorded $summary"
"$PROGRAM" remind . | grep -q "^Already recorded $summary"
test "$(wc -l < notices.csv)" -eq 272401
test "$(wc -l < out/notices-2026-12-01.csv)" -eq 2401

# With every issue marked for grace, each also goes to the 400 who ended with the one before.
sed '1s/$/,grace/; 2,$s/$/,yes/' issues.csv > ../marked.csv
mv ../marked.csv issues.csv
"$PROGRAM" forecast . > ../forecast.txt
grep -q '^121  *2027-01-01  *8400  *0  *400$' ../forecast.txt
grep -q '^141  *2028-09-01  *400  *0  *0$' ../forecast.txt
grep -q '^142  *2028-10-01  *0  *0  *0$' ../forecast.txt
"$PROGRAM" send . 121 | grep -q 'recorded as sent: 8,400 copies (0 back issues)'
test "$(grep -c ',121,current,0' out/mailing-list-2027-01-01.csv)" -eq 400
