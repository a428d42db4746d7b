driver,event,date,hours,through
ana,hire,2026-11-01,,
ana,shift,2026-11-02,10,
ana,shift,2026-11-04,10,
ana,shift,2026-11-06,10,
ana,shift,2026-11-09,10,
ana,shift,2026-11-11,10,
ana,shift,2026-11-13,10,
ana,shift,2026-11-16,10,
ana,shift,2026-11-18,10,
ana,shift,2026-11-20,10,
ana,shift,2026-11-23,10,
ana,shift,2026-11-25,10,
ana,shift,2026-11-27,10,
ana,shift,2026-11-30,10,
ana,shift,2027-02-01,4,
ana,shift,2027-02-03,4,
ben,hire,2026-10-12,,
ben,shift,2026-10-12,11.5,
ben,shift,2026-10-14,11.5,
ben,shift,2026-10-16,11.5,
ben,shift,2026-10-19,11.5,
ben,shift,2026-10-21,11.5,
ben,shift,2026-10-23,11.5,
ben,shift,2026-10-26,11.5,
ben,shift,2026-10-28,11.5,
ben,shift,2026-10-30,11.5,
ben,shift,2026-11-02,11.5,
ben,shift,2026-11-04,11.5,
ben,shift,2026-11-06,11.5,
cruz,hire,2026-11-01,,
cruz,shift,2026-11-02,10,
cruz,shift,2026-11-04,10,
cruz,shift,2026-11-06,10,
cruz,shift,2026-11-09,10,
cruz,protected_leave,2026-11-10,,2027-02-07
cruz,shift,2027-02-08,10,
cruz,shift,2027-02-10,10,
dee,hire,2026-11-01,,
dee,shift,2026-11-02,10,
dee,shift,2026-11-04,10,
dee,shift,2026-11-06,10,
dee,shift,2026-11-09,10,
dee,shift,2026-11-11,10,
dee,shift,2026-11-13,10,
dee,shift,2026-11-16,10,
dee,shift,2026-11-18,10,
dee,shift,2026-11-20,10,
dee,shift,2026-11-23,10,
dee,shift,2026-11-25,10,
dee,shift,2026-11-27,10,
dee,shift,2026-11-30,8.57,
dee,shift,2027-02-01,10.5,
dee,shift,2027-02-03,10.5,
dee,shift,2027-02-05,10.5,
dee,shift,2027-02-08,10.5,
dee,shift,2027-02-10,10.5,
eli,hire,2026-09-01,,
eli,departure,2026-09-15,,
eli,hire,2027-01-04,,
eli,shift,2027-01-04,10,
eli,shift,2027-01-06,10,
eli,shift,2027-01-08,10,
eli,shift,2027-01-11,10,
eli,shift,2027-01-13,10,
eli,shift,2027-01-15,10,
eli,shift,2027-01-18,10,
eli,shift,2027-01-20,10,
eli,shift,2027-01-22,10,
eli,shift,2027-01-25,10,
eli,shift,2027-01-27,10,
eli,shift,2027-01-29,10,
eli,shift,2027-02-01,10,
eli,shift,2027-02-03,10,
fay,hire,2026-11-01,,
fay,shift,2026-11-02,6,
fay,shift,2026-11-04,6,
fay,departure,2026-12-18,,
