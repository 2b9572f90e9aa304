// Errors and warnings. Each is worded by the stage that finds it.

pub data Place { file: Text, line: Int }

// Something to tell the scheduler about a line of the source.
pub data Report { place: Place, message: Text }

pub fn Report.text(self) -> Text { "{@place.file}:{@place.line}: {@message}" }

pub data Errors { reports: List<Report> }

pub fn fail_if_any(take reports: List<Report>) {
  if not reports.is_empty() { fail Errors { reports } }
}

// Words some choices as "a, b or c".
pub fn one_of(choices: [Text]) -> Text {
  "{choices[..choices.size - 1].join(", ")} or {choices[choices.size - 1]}"
}
