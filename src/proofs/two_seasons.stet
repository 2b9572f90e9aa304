// What follows from the claims of `compile` when two seasons are compiled in a row.
part of compiler

// If two seasons in a row give a transmitter the same changeover, and neither warns about the
// other, their rows together never clash on it. Each source has it at an index of its own.
pub proof fn seasons_join_safely(
  earlier: [SourceFile],
  later: [SourceFile],
  one: Size,
  other: Size,
) {
  require not earlier.is_empty(), not later.is_empty()

  claim if sources.read(earlier) returns before
      and sources.read(later) returns after
      and after.season.first == before.season.last + 1
      and before.transmitters.get(one) is some(ending)
      and after.transmitters.get(other) is some(starting)
      and ending.changeover == starting.changeover
      and compile(earlier) returns first
      and compile(later) returns second
      and not joins.warns_of_next(first.warnings, ending)
      and not joins.warns_of_previous(second.warnings, starting) {
    first.listing is :by_transmitter(old_tables)
      and second.listing is :by_transmitter(new_tables)
      and transmitters.are_safe(old_tables[one].rows + new_tables[other].rows, ending.changeover)
  }
}
