subscription,subscriber,start,issues,note
S1,ann,2026-10-01,4,
S2,bo,2026-10-01,6,
S3,cleo,2026-10-01,1,trial
S4,dev,2026-10-01,4,
S5,ann,2026-12-10,6,early renewal
S6,cleo,2026-10-01,6,start moved back from January
