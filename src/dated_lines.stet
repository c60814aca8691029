// Matches the lines that have a date and no names.
part of matching

const days_back = 120

// Names outrank a date.
fn Line.day(self) -> DayNumber? {
  if @has_names() { none } else { @dated }
}

fn Deduction.is_reached_from(self, day: DayNumber) -> Bool {
  deducted = @deducted else return false
  ahead = if deducted.is_on_receipt { days_in_transit } else { 0 }
  day - days_back <= deducted.day <= day + ahead
}

// Each day's lines are a group, and the lines that don't go by a day are one that reaches nothing.
fn reach_of(lines: [Line], deductions: [Deduction]) -> Reach {
  claim lists_reach(result, lines, deductions)

  var reach = Reach { group_of: [], deductions: [] }, groups = Map<DayNumber?, Int>()
  for done, line in lines {
    invariant lists_reach(reach, lines[..done], deductions)
    invariant every group in reach.group_of { 0 <= group < reach.deductions.size }
    invariant every from, group in groups {
      0 <= group < reach.deductions.size and lists_day(reach.deductions[group], from, deductions)
    }

    day = line.day()
    if not groups.has(day) {
      groups[day] = reach.deductions.size
      reach.deductions.push(if day is some(from) { nearest_first(from, deductions) } else { [] })
    }

    reach.group_of.push(groups[day])
  }

  reach
}

// Ties go to the earlier day, and then keep their order.
fn nearest_first(from: DayNumber, deductions: [Deduction]) -> List<Int> {
  claim every at: Int {
    result.has(at) == (0 <= at < deductions.size and is_in_reach(from, deductions[at]))
  }

  List
    .filled_by(deductions.size, at => at)
    .filter(at => deductions[at].is_reached_from(from))
    .sorted_by(at => {
      day = deductions[at].deducted?.day else panic("what's in reach has a day")
      ((day - from).abs(), day)
    })
}

// Returns the dated lines among these, by quarter and then by date.
fn dated_earliest_first(among: [Int], lines: [Line]) -> List<Int> {
  claim every at: Int {
    result.has(at) == (among.has(at) and 0 <= at < lines.size and is_dated(lines[at]))
  }

  among
    .filter(at => lines[at].day() is not none)
    .sorted_by(at => (lines[at].quarter, lines[at].day() else 0))
}

// Every line tries for an exact fit, on its own day if it can, before any fills what's nearest.
fn match_dated(
  edit tally: Tally,
  dated: [Int],
  lines: [Line],
  deductions: [Deduction],
  reach: Reach,
) {
  claim has_reached(old tally, tally, reach)

  for line in dated {
    nearest = reach.of(line)
    own_day = nearest.partition_point(at => deductions[at].deducted?.day == lines[line].dated)
    support_nearest_fit(edit tally, line, nearest[..own_day])
    if own_day < nearest.size { support_nearest_fit(edit tally, line, nearest) }
  }

  for line in dated { support_in_order(edit tally, line, reach.of(line), :dated) }
}

fn support_nearest_fit(edit tally: Tally, line: Int, candidates: [Int]) {
  claim has_added(old tally, tally, line, candidates, :dated)

  support_equal(edit tally, line, candidates, :dated)
  tax = tally.unmatched[line]
  if tax == 0 { return }

  smaller = candidates.filter(at => 0 < tally.unsupported[at] < tax)
  lump = lumps.find_earliest(smaller.map(at => tally.unsupported[at]), tax) else return
  support_in_order(edit tally, line, lump.map(found => smaller[found]), :dated)
}

// Moves dated lines wherever that lets them account for more. No deduction loses support by it.
fn make_room_for_dated(edit tally: Tally, lines: [Line], deductions: [Deduction], reach: Reach) {
  proved require is_for(tally, lines, deductions) and lists_reach(reach, lines, deductions)
  proved require are_allowed(tally.matches, lines, deductions)
  claim tally.rearranges(old tally) and are_allowed(tally.matches, lines, deductions)
  claim has_fullest_dated(tally.matches, lines, deductions)
  claim every at, line in lines {
    not is_dated(line) or is_exhausted(tally, at, line, deductions)
  }

  dated = dated_earliest_first(List.filled_by(lines.size, at => at), lines)

  // What's gained goes to tax that has been withheld before it waits for tax that's to come.
  _ = reach.make_room(edit tally, dated, deductions.map(deduction => not deduction.is_to_come()))
  distances = reach.make_room(edit tally, dated, List.filled(deductions.size, true))
  prove is_blocked(tally, distances, lines, deductions)
  proof blocked_is_fullest(tally, distances, lines, deductions)
}
