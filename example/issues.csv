issue,date,counts_as
41,2026-10-01,1
42,2026-11-01,1
43,2026-12-01,1
44/45,2027-01-01,2
46,2027-03-01,1
47,2027-04-01,1
