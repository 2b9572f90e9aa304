season: 2027-03-28 to 2027-10-30
dates holidays: 2027-05-06, 2027-05-17

program "Evening News": weekdays at seven in the evening for 30 minutes in Berlin,
  except on holidays
program Mailbag: Fridays from 9 pm to 10 pm in "New York"
program Daybreak: Sunday to Friday at 05:30 for an hour in Kathmandu
program "Night Owl": Sundays at 02:30 for 15 minutes in Sydney,
  if repeated use both clocks, if skipped cancel
