import ./helpers { date, minute_at }

expect weekday(date("2027-01-08")) == 4
expect weekday(date("1969-12-28")) == 6
expect midnight(date("1969-12-31")) == minute_at("1969-12-30 24:00")

expect Weekdays.of([0, 1, 2, 3, 4]).letters() == "MTWTF.."
expect Weekdays.of([6, 3]).letters() == "...T..S"

expect date_text(first_day) == "0000-01-01"
expect date_text(last_day) == "9999-12-31"
expect parse_date("2027-02-29") is none

expect time_text(65) == "01:05"
expect time_text(minutes_per_day) == "24:00"

test "a date reads back as it was written" (day: Day) { expect parse_date(date_text(day)) == day }
