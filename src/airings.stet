// The steps from what's left of a program to its rows, with transmitters or without: it gains its
// lead-ins, and is then split at midnight and folded.
import ./phrases { Phrase }
import ./pieces
import ./rows { Row, are_fewest, rows_named }
import ./spans { MinuteSet, is_in, is_in_soon }

// Whether `on_air` is just what's `left` of the program, and its lead-ins.
pub spec fn has_lead_ins(on_air: MinuteSet, left: MinuteSet, phrase: Phrase) -> Bool {
  every minute: Int {
    is_in(on_air.spans, minute) == is_in_soon(left.spans, phrase.lead_in, minute)
  }
}

// Each of these minutes is in exactly one of the rows, no other is in any, and the rows are fewest.
pub spec fn are_rows_of(rows: [Row], on_air: MinuteSet) -> Bool {
  are_fewest(rows) and every minute: Int {
    rows.count(row => row.has(minute)) == if is_in(on_air.spans, minute) { 1 } else { 0 }
  }
}

// Whether the rows that have the program's name are those of what's `left` of it and its lead-ins.
pub spec fn is_aired_by(rows: [Row], phrase: Phrase, left: MinuteSet) -> Bool {
  any on_air: MinuteSet {
    has_lead_ins(on_air, left, phrase) and are_rows_of(rows_named(rows, phrase.name), on_air)
  }
}

pub fn with_lead_ins(phrase: Phrase, take left: MinuteSet) -> MinuteSet {
  claim has_lead_ins(result, old left, phrase)

  var on_air = left
  on_air.open_early(phrase.lead_in)
  on_air
}

pub fn add_rows(edit all: List<Row>, name: Str, on_air: MinuteSet) {
  proved require every row in all { row.program != name }
  claim are_rows_of(rows_named(all, name), on_air)

  // It adds nothing under another name.
  claim every row in all { row.program == name or (old all).has(row) }
  claim every other: Text {
    other == name or rows_named(all, other) == rows_named(old all, other)
  }

  own_rows = rows.fold(name, pieces.split_at_midnight(on_air))
  prove every other: Text { other == name or rows_named(own_rows, other) == [] }

  all.append(own_rows)
}
