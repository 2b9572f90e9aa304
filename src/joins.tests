// Compiles two seasons in a row, and gives one transmitter the rows of both. Days and minutes count
// from Monday, March 1, 2027, and the seasons meet at the start of day 2.
import ./drawn { date_of, signed, time_at }
import ./helpers { compile_text }
import ./printed { listing_of, read_table, transmitted_minutes }

// Every broadcast is near the join, by the clocks of a zone that's near universal time.
type Nudge = Int where -9 <= it <= 9
type Length = Int where 1 <= it <= 9
type Changeover = Int where 0 <= it <= 6

data Show { east: Nudge, start: Nudge, length: Length, lead_in: Length? }

data Compiled { minutes: List<Int>, warnings: Text }

fn Show.compile(self, first_day: Int, changeover: Changeover) -> Compiled {
  lead_in = if @lead_in is some(length) { "with {length} minutes of lead-in" } else { "" }
  text = """
    season: {date_of(first_day)} to {date_of(first_day + 1)}
    zone Here: {signed(@east)}
    transmitter t: {changeover} minutes between programs
    program p{first_day}: daily at {time_at(@start)} for {@length} minutes in Here via t {lead_in}
    """
  schedule = compile_text(text)
  Compiled {
    minutes: transmitted_minutes(read_table(listing_of(schedule, "t"))),
    warnings: schedule.warnings.map(report => report.message).join("\n"),
  }
}

test "two seasons in a row never clash on a transmitter without a warning" (
  old_show: Show,
  new_show: Show,
  changeover: Changeover,
) {
  (earlier, later) = (old_show.compile(0, changeover), new_show.compile(2, changeover))
  is_clash =
    earlier.minutes.any(one => later.minutes.any(other => (one - other).abs() <= changeover))
  if is_clash {
    expect earlier.warnings.contains("next season") or later.warnings.contains("previous season")
  }
}
