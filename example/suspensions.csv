subscriber,first_day,last_day
bo,2026-11-20,2027-02-15
