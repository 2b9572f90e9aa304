// Sources that tests draw at random, and their text. It shares no code with the compiler. Days and
// minutes count from Monday, March 1, 2027.
import time
import ./helpers { digits }

pub const season_days = 21

type SeasonDay = Int where 0 <= it < season_days
type QuarterHours = Int where 0 <= it < 96
type Nudge = Int where -8 <= it <= 8

// The clocks move by `shift` on one day, and back again ten days later. All are in quarter hours.
pub data Clocks { east: QuarterHours, shift: Nudge, day: SeasonDay, local_time: QuarterHours }

fn Clocks.usual_offset(self) -> Int { (@east - 48) * 15 }
fn Clocks.shifted_offset(self) -> Int { @usual_offset() + @shift * 15 }
fn Clocks.first_change(self) -> Int { @day * 1440 + @local_time * 15 - @usual_offset() }
fn Clocks.second_change(self) -> Int { @first_change() + 10 * 1440 }

pub fn Clocks.show(self, minute: Int) -> Int {
  is_shifted = @first_change() <= minute < @second_change()
  minute + if is_shifted { @shifted_offset() } else { @usual_offset() }
}

pub table Choice | words: Str {
  by_old         | "use the old clock"
  by_new         | "use the new clock"
  both           | "use both clocks"
  cancel         | "cancel"
}

pub type Weekday = monday | tuesday | wednesday | thursday | friday | saturday | sunday
pub type Days = daily | weekdays | weekends | each(Weekday) | through(Weekday, Weekday)
type DayList = List<Days> where 1 <= it.size <= 7

// It may reach outside the season.
pub data Stretch { first: NearSeason, more_days: FewDays }
type NearSeason = Int where -2 <= it < season_days + 2
type FewDays = Int where 0 <= it <= 12

// The `named` ones are in a `dates` statement, and the others in the clause itself.
pub data Listed { named: Stretches, direct: Stretches }
type Stretches = List<Stretch> where it.size <= 2

// Both are in minutes from the start.
pub type Ending = lasts(UpToTwoDays) | stops(UnderADay)
type UpToTwoDays = Int where 1 <= it <= 2880
type UnderADay = Int where 1 <= it < 1440

type UpToAnHour = Int where 1 <= it <= 60

pub type Style = digits | am_pm | words

// It starts within two hours of the time of the changes, so that it's often in doubt.
pub data Show {
  days: DayList,
  nudge: Nudge,
  ending: Ending,
  style: Style = :digits,
  except_on: Listed? = none,
  only_on: Listed? = none,
  lead_in: UpToAnHour? = none,
  if_skipped: Choice?,
  if_repeated: Choice?,
} where if_skipped != :both

pub fn Show.start(self, clocks: Clocks) -> Int {
  ((clocks.local_time + @nudge) * 15).floor_mod(1440)
}

pub fn day_zero() -> time.Date { time.Date { year: 2027, month: 3, day: 1 } }
pub fn date_of(day: Int) -> time.Date { day_zero().plus_days(day) else panic("it's in 2027") }

// The time of day at a minute, which may be on any day.
pub fn time_at(minute: Int) -> Text { digits(minute.floor_mod(1440)) }

pub fn signed(offset: Int) -> Text {
  (if offset < 0 { "-" } else { "+" }) + digits(offset.abs())
}

fn change_line(offset: Int, at: Int) -> Text {
  " {signed(offset)} from {date_of(at.floor_div(1440))} {time_at(at)} UTC"
}

fn Style.weekday(self, day: Weekday) -> Text {
  match self {
    :digits => day.name[..3]
    :am_pm => day.name
    :words => "{day.name}s"
  }
}

fn Style.days(self, days: Days) -> Text {
  match days {
    :daily => "daily"
    :weekdays => "weekdays"
    :weekends => "weekends"
    :each(day) => @weekday(day)
    :through(first, last) => "{@weekday(first)} to {@weekday(last)}"
  }
}

const dial: List<Text> = [
  "twelve", "one", "two", "three", "four", "five", "six", "seven", "eight", "nine", "ten", "eleven",
]

// A stop may be 1440.
fn Style.time(self, minutes: Int) -> Text {
  if self is :digits { return digits(minutes) }
  if self is :words and minutes == 720 { return "noon" }
  if self is :words and minutes == 1440 { return "midnight" }

  hour = minutes / 60 % 24
  number = match minutes % 60 {
    0 if self is :words => copy dial[hour % 12]
    0 => "{(hour + 11) % 12 + 1}"
    else => "{(hour + 11) % 12 + 1}:{(minutes % 60).zero_pad(2)}"
  }

  match (self, hour) {
    (:words, 1..=11) => "{number} in the morning"
    (:words, 12..=17) => "{number} in the afternoon"
    (:words, 18..=23) => "{number} in the evening"
    (_, 0..=11) => "{number} am"
    else => "{number}pm"
  }
}

fn Style.length(self, minutes: Int) -> Text {
  if minutes == 1 { return "a minute" }
  if self is :digits or minutes < 60 { return "{minutes} minutes" }
  hours = if minutes < 120 { "an hour" } else { "{minutes / 60} hours" }
  if minutes % 60 == 0 { hours } else { "{hours} {minutes % 60} minutes" }
}

fn Stretch.text(self) -> Text {
  if @more_days == 0 { return "{date_of(@first)}" }
  "{date_of(@first)} to {date_of(@first + @more_days)}"
}

fn Listed.statement(self, name: Str) -> Text {
  "dates {name}: {@named.map(stretch => stretch.text()).join(", ")}"
}

fn Listed.items(self, name: Str) -> Text {
  (@direct.map(stretch => stretch.text()) + ["{name}"]).join(", ")
}

fn Show.hours(self, clocks: Clocks) -> Text {
  start = @start(clocks)
  match @ending {
    :lasts(length) => "at {@style.time(start)} for {@style.length(length)}"
    :stops(after) => {
      stop = if @style is :words and start + after == 1440 { 1440 } else { (start + after) % 1440 }
      "from {@style.time(start)} to {@style.time(stop)}"
    }
  }
}

// Its program statement, and then its lists of dates.
fn Show.lines(self, name: Str, zone: Str, clocks: Clocks) -> List<Text> {
  days = @days.map(item => @style.days(item)).join(if @style is :words { " and " } else { ", " })
  var program = "program {name}: {days} {@hours(clocks)} in {zone}", lists = List<Text>()
  if @except_on is some(listed) {
    program += ", except on {listed.items("{name}-off")}"
    lists.push(listed.statement("{name}-off"))
  }

  if @lead_in is some(length) { program += ", with {@style.length(length)} of lead-in" }
  if @if_skipped is some(choice) { program += ", if skipped {choice.words}" }
  if @only_on is some(listed) {
    program += ", only on {listed.items("{name}-on")}"
    lists.push(listed.statement("{name}-on"))
  }

  if @if_repeated is some(choice) { program += ", if repeated {choice.words}" }
  [program] + lists
}

fn Clocks.lines(self, zone: Str) -> List<Text> {
  [
    "zone {zone}: {signed(@usual_offset())}",
    change_line(@shifted_offset(), @first_change()),
    change_line(@usual_offset(), @second_change()),
  ]
}

pub type ZoneName = here | there
pub data Program { zone: ZoneName, show: Show }
type Programs = List<Program> where 1 <= it.size <= 3

// The programs are named p1, p2 and so on, after their lines in the source.
pub data Service { zones: [Clocks; 2], programs: Programs }

pub fn Service.clocks_of(self, program: Program) -> Clocks { @zones[Int(program.zone)] }

pub fn Service.programs_text(self) -> Text {
  var programs = List<Text>(), lists = List<Text>()
  for at, program in @programs {
    lines = program.show.lines("p{at + 1}", program.zone.name, @clocks_of(program))
    programs.push(lines[0])
    lists.extend(lines[1..])
  }

  (programs + lists).join("\n")
}

pub fn Service.clocks_text(self) -> Text {
  season = "season: {date_of(0)} to {date_of(season_days - 1)}"
  ([season] + ZoneName.all.flat_map(zone => @zones[Int(zone)].lines(zone.name))).join("\n")
}
