// From phrases to rows. A program's minutes are `wanted` as its phrase describes them, `left` once
// it has given way, and `on_air` once they have their lead-ins.
import ./airings { is_aired_by }
import ./calendar { DateRange }
import ./listings { Listing }
import ./phrases { TroubledDays }
import ./programs
import ./reports { Report, fail_if_any }
import ./rows { Row }
import ./slots { Edge, Trouble }
import ./sources { Program, Source }
import ./spans { MinuteSet, is_in }
import ./transmitters { Timetable }

spec fn is_wanted_by(minutes: MinuteSet, program: Program, season: DateRange) -> Bool {
  every minute: Int {
    is_in(minutes.spans, minute) == program.phrase.describes(season, minute)
  }
}

spec fn are_wanted(wanted: Map<Int, MinuteSet>, programs: [Program], season: DateRange) -> Bool {
  every at, program in programs {
    wanted.get(at) is some(own) and is_wanted_by(own, program, season)
  }
}

// With no transmitter to give way on, all that a program wants is left. No row has another name.
pub spec fn are_aired_in_full(programs: [Program], season: DateRange, rows: [Row]) -> Bool {
  (every program in programs {
    any wanted: MinuteSet {
      is_wanted_by(wanted, program, season) and is_aired_by(rows, program.phrase, wanted)
    }
  })
    and every row in rows {
      any program in programs { row.program == program.phrase.name }
    }
}

pub spec fn is_booked_in(source: Source, timetables: [Timetable]) -> Bool {
  timetables.size == source.transmitters.size and any wanted: Map<Int, MinuteSet> {
    are_wanted(wanted, source.programs, source.season)
      and every at, timetable in timetables { timetable.is_right(source, at, wanted) }
  }
}

pub spec fn is_safe_in(source: Source, timetables: [Timetable]) -> Bool {
  timetables.size == source.transmitters.size and every at, timetable in timetables {
    transmitters.are_safe(timetable.rows, source.transmitters[at].changeover)
  }
}

pub spec fn has_clash(source: Source) -> Bool {
  any wanted: Map<Int, MinuteSet> {
    are_wanted(wanted, source.programs, source.season) and transmitters.has_clash(source, wanted)
  }
}

pub spec fn has_trouble(source: Source) -> Bool {
  any program in source.programs { program.phrase.has_trouble_in(source.season) }
}

// A day that can't go out as it's written, such as one with a time in doubt, hides any clash.
pub fn lower(source: Source) -> Listing {
  claim if has_trouble(source) { fails } else { succeeds or has_clash(source) }
  claim if succeeds { (result is :plain(_)) == source.transmitters.is_empty() }
  claim if succeeds and result is :plain(rows) {
    are_aired_in_full(source.programs, source.season, rows)
  }

  claim if succeeds and result is :by_transmitter(timetables) {
    is_booked_in(source, timetables) and is_safe_in(source, timetables)
  }

  is_plain = source.transmitters.is_empty()
  var plain = List<Row>(), waiting = Map<Int, MinuteSet>(), errors = List<Report>()
  for at, program in source.programs {
    invariant (errors.size > 0)
      == any done in source.programs[..at] { done.phrase.has_trouble_in(source.season) }
    invariant every row in plain {
      any done in source.programs[..at] { row.program == done.phrase.name }
    }

    invariant if errors.is_empty() {
      if is_plain {
        are_aired_in_full(source.programs[..at], source.season, plain)
      } else {
        are_wanted(waiting, source.programs[..at], source.season)
      }
    }

    wanted = program.phrase.minutes(source.season) catch troubled {
      errors.append(reports_of(program, troubled))
      continue
    }

    // Minutes take far more memory than rows. So they only wait for the other programs' if there's
    // a transmitter to share, and `book` then takes these same two steps after giving way.
    if is_plain {
      on_air = airings.with_lead_ins(program.phrase, wanted)
      airings.add_rows(edit plain, program.phrase.name, on_air)
    } else {
      waiting[at] = wanted
    }
  }

  fail_if_any(errors)
  if is_plain { :plain(plain) } else { :by_transmitter(transmitters.book(source, waiting)) }
}

fn reports_of(program: Program, troubled: TroubledDays) -> List<Report> {
  troubled.days.map(((day, trouble)) => program.report_on(day, explanation(trouble)))
}

fn explanation(trouble: Trouble) -> Text {
  match trouble {
    :untreated(edge, kind) =>
      "{edge_wording(edge)} at a local time that's {kind.name} by a clock change; "
        + "add 'if {kind.name}' with {programs.treatment_choices(kind)}"
    :no_time_left => "has no time left on the air, by the clock that its phrase says to use"
    :outside_calendar => "falls outside the years 0000 to 9999"
  }
}

table edge_wording(edge: Edge) -> Str {
  :start => "starts"
  :stop  => "has its last minute"
}
