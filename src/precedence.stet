// Finds the programs that each one gives way to. Any of them may come later in the source, so this
// waits until they've all been read.
part of sources

// Both have an item for each program. A program has a higher rank than those that it gives way to.
pub data Precedence { gives_way_to: List<Set<Int>>, ranks: List<Int> }

fn read_precedence(all: [Program]) -> Precedence {
  var indexes = Map<Text, Int>(), gives_way_to = List<List<Int>>(), errors = List<Report>()
  for at, program in all { indexes[appearance(program.phrase.name)] = at }
  for program in all {
    gives_way_to.push(program.find_favored(all, indexes)) catch report { errors.push(report) }
  }

  fail_if_any(errors)

  links = graph.Graph.of_lists(gives_way_to)
  order = links.reverse_toposort() catch _ { fail Errors { reports: circle_reports(all, links) } }
  var ranks = List.filled(all.size, 0)
  for rank, program in order { ranks[program] = rank }
  Precedence { gives_way_to: gives_way_to.map(favored => Set.of(favored)), ranks }
}

fn Program.find_favored(self, all: [Program], indexes: Map<Text, Int>) -> List<Int> {
  @phrase.gives_way_to.map(mention => {
    at = indexes.get(appearance(mention.name))
      else fail mention.refusal("there's no program named '{mention.name}'")
    if not @phrase.via.has_any(all[at].phrase.via) {
      fail mention.refusal(
        "'{@phrase.name}' gives way to '{mention.name}', but they share no transmitter"
      )
    }

    at
  })
}

// Each program that's on a circle gets one, for the first that it lists which leads back to it.
fn circle_reports(all: [Program], links: graph.Graph) -> List<Report> {
  circles = links.cycles()
  var reports = List<Report>()
  for at, program in all {
    if circles[at] is none { continue }
    next = links.successors(at).find_where(other => circles[other] == circles[at])
      else panic("a circle leads on from each of its programs")
    mention = program.phrase.gives_way_to[next]
    reports.push(
      mention.refusal("'{program.phrase.name}' gives way to '{mention.name}', which makes a circle")
    )
  }

  reports
}
