season: 2027-03-28 to 2027-10-30
program News: weekdays at 19:00 for 30 minutes in Berlin, with 3 minutes of lead-in
