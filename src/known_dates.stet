// Refuses a season for which a zone's table of clock changes may be out of date.
import ./calendar { date_text }
import ./definitions { DefinedZone }
import ./reports { Errors, Report }
import ./sources { Source }

pub spec fn has_stale_zone(source: Source) -> Bool {
  any program in source.programs { not program.phrase.slot.zone.is_known_for(source.season) }
}

// Only the zones that programs name are held to the season.
pub fn refuse_stale_zones(source: Source) {
  claim fails == has_stale_zone(source)

  var stale = Set<Text>()
  for program in source.programs {
    zone = program.phrase.slot.zone
    if not zone.is_known_for(source.season) { stale.add(zone.name) }
  }

  if stale.is_empty() { return }
  fail Errors {
    reports: source.zones.filter(defined => stale.has(defined.zone.name)).map(stale_zone),
  }
}

fn stale_zone(defined: DefinedZone) -> Report {
  known = "{date_text(defined.zone.known.first)} to {date_text(defined.zone.known.last)}"
  Report {
    place: defined.place,
    message: "zone '{defined.zone.name}' is only known from {known}, which doesn't cover the season; "
      + "list more changes, or write 'known from DATE to DATE' after them",
  }
}
