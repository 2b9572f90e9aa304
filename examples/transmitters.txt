season: 2027-03-28 to 2027-10-30
transmitter Nauen: 5 minutes between programs
transmitter Issoudun
program Music: daily from 18:00 to 22:00 in Berlin, via Nauen, Issoudun, gives way to News
program News: weekdays at 19:00 for 30 minutes in Berlin, via Nauen
