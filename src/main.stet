// The command: reads the source files, and prints their rows or their errors.
import cli
import io
import system
import ./compiler
import ./listings { Listing }
import ./output
import ./reports { Report }
import ./sources { SourceFile }

// Compiles programs in their listeners' local time into transmitter rows in universal time.
data Options {
  files: Files,
  transmitter: Text?,  // print only this transmitter's rows
}

type Files = List<cli.File> where it.size > 0

Options is cli.Cli { files as "FILE", transmitter as "--transmitter NAME" }

fn load_file(file: cli.File) -> SourceFile {
  SourceFile { name: file.text(), text: io.read_text(file.path()) }
}

fn warning_line(report: Report) -> Text { "warning: {report.text()}" }

fn print_warnings(warnings: [Report]) {
  // Each is printed once, in order.
  claim io.print_error.calls.size == warnings.size
  claim before io.print_error(line) {
    warnings.get(io.print_error.calls.size) is some(next) and line == warning_line(next)
  }

  for report in warnings { io.print_error(warning_line(report)) }
}

fn print_table(listing: Listing) {
  claim if succeeds { io.printed() == output.as_table(listing).bytes }

  io.with_stdout(add => add(output.as_table(listing)))
}

spec fn Options.asks_for(self, compiled: Listing, printed: Listing) -> Bool {
  if @transmitter is some(name) { compiled.only(name) == printed } else { compiled == printed }
}

fn main() -> u8 {
  // A source with an error gives no rows at all, so a partial schedule never reaches a transmitter.
  claim before io.with_stdout(_) { compiler.compile returned _ }
  claim never uses Stdout except [print_table, cli.read, cli.report]

  // It compiles as many files as were named.
  claim before compiler.compile(sources) {
    last cli.read<Options> returned named and sources.size == named.files.size
  }

  // What it prints is the table of all the compiled rows, or of the named transmitter's.
  claim before print_table(listing) {
    last cli.read<Options> returned named
      and last compiler.compile returned compiled
      and named.asks_for(compiled.listing, listing)
  }

  // A table never comes without its warnings.
  claim before print_table(_) {
    last compiler.compile returned compiled
      and last print_warnings(warnings) returned _
      and warnings == compiled.warnings
  }

  // It doesn't give up without cause, and exits with 0 once the table is out.
  claim compiler.compile called or cli.report called or load_file failed
  claim after compiler.compile(_) returned _ { print_table called or Listing.only returned none }
  claim if Listing.only returned none { result == 2 }
  claim before Listing.only(listing, name) {
    last cli.read<Options> returned named
      and last compiler.compile returned compiled
      and named.transmitter == name
      and listing == compiled.listing
  }

  claim if print_table returned _ { result == 0 }

  // Exit code 0 never hides an error. It means that there's a table, unless help was asked for.
  claim if result == 0 { print_table returned _ or cli.report returned 0 }
  claim if result == 0 {
    after compiler.compile(_) returned _ { print_table returned _ }
  }

  claim print_table.calls.size <= 1

  options = cli.read<Options>("airtime", reject_repeats: true) catch e {
    if e.reason is not :repeated { return cli.report(e) }
    return cli.report(cli.invalid("airtime", "{e.name} can be given only once"))
  }

  files = options.files.map(load_file) catch e { return io.report(2, "airtime: {e}") }
  schedule = compiler.compile(files) catch errors {
    for report in errors.reports { io.print_error(report.text()) }
    return 1
  }

  print_warnings(schedule.warnings)
  listing = if options.transmitter is some(name) {
    schedule.listing.only(name) else return io.report(
      2,
      "airtime: there's no transmitter named '{system.unquoted_line(name)}'",
    )
  } else {
    schedule.listing
  }

  print_table(listing) catch e {
    return io.report(3, "airtime: the output is incomplete: {e}")
  }

  0
}
