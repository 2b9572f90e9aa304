fn on_air_of(programs: [List<(Int, Int)>]) -> Map<Int, MinuteSet> {
  var on_air = Map<Int, MinuteSet>()
  for program, ends in reverse programs {
    on_air[program] = MinuteSet.of(ends.map(((start, stop)) => Span { start, stop }))
  }

  on_air
}

fn clashes_of(programs: [List<(Int, Int)>], changeover: Minutes) -> List<Clash> {
  refuse_any(on_air_of(programs), changeover) catch found {
    return found.list.sorted_by(clash => clash.later)
  }

  []
}

test "a gap of exactly the changeover is fine, and a program needs none from itself" {
  expect clashes_of([[(0, 10), (11, 12)], [(17, 20)]], 5) == []
  expect clashes_of([[(0, 10)], [(10, 20)]], 0) == []
  expect clashes_of([[(0, 10)], [(14, 20)]], 5)
    == [Clash { later: 1, earlier: 0, first: 14, last: 14 }]
  expect clashes_of([[(13, 20)], [(0, 10)]], 5)
    == [Clash { later: 1, earlier: 0, first: 13, last: 14 }]
}

test "a program is reported with the one that it meets soonest, or the earliest on a tie" {
  expect clashes_of([[(8, 30)], [(2, 4)], [(0, 10)]], 0)
    == [Clash { later: 2, earlier: 1, first: 2, last: 3 }]
  expect clashes_of([[(3, 9)], [(0, 20)], [(5, 30)]], 0) == [
    Clash { later: 1, earlier: 0, first: 3, last: 8 },
    Clash { later: 2, earlier: 0, first: 5, last: 8 },
  ]
}

type Start = Int where -10 <= it <= 20
type Length = Int where 1 <= it <= 6
type FewSpans = List<(Start, Length)> where it.size <= 3
type FewPrograms = List<FewSpans> where it.size <= 6
type Changeover = Int where 0 <= it <= 8

test "the clashes are those found by looking at every minute of every pair" (
  drawn: FewPrograms,
  changeover: Changeover,
) {
  programs = drawn.map(spans => spans.map(((start, length)) => (Int(start), start + length)))
  var expected = List<Clash>()
  for later in 0..programs.size {
    var found = List<Clash>()
    for earlier in 0..later {
      minutes = List.filled_by(40, at => at - 10).filter(minute => {
        is_hit(programs[later], programs[earlier], minute, changeover)
          or is_hit(programs[earlier], programs[later], minute, changeover)
      })

      if (minutes.first(), minutes.last()) is (some(first), some(last)) {
        found.push(Clash { later, earlier, first, last })
      }
    }

    if found.min_by(clash => (clash.first, clash.earlier)) is some(clash) { expected.push(clash) }
  }

  expect clashes_of(programs, changeover) == expected
}

fn is_on(ends: [(Int, Int)], minute: Int) -> Bool {
  ends.any(((start, stop)) => start <= minute < stop)
}

// One is on, and the other is also on or has been off for less than the changeover.
fn is_hit(one: [(Int, Int)], other: [(Int, Int)], minute: Int, changeover: Int) -> Bool {
  is_on(one, minute) and any ago in 0..=changeover { is_on(other, minute - ago) }
}
