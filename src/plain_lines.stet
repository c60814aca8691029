// Matches the lines that have neither names nor a date.
part of matching

// `lines` are one quarter's, and go first to its own deductions. Only what's left over is taken for
// a late report, or one quarter's report would hide what the last one left out.
fn match_plain(edit tally: Tally, lines: [Int], quarter: Int, deductions: [Deduction]) {
  proved require tally.withheld == deductions.map(deduction => deduction.amount)
  claim tally.follows(old tally)
  claim every each in tally.added_since(old tally) {
    lines.has(each.line)
      and not is_ahead(deductions[each.deduction], quarter)
      and is_by_amount(each)
  }

  claim every line in lines {
    tally.unmatched.get(line) == some(Rupees(0)) or every at, deduction in deductions {
      is_ahead(deduction, quarter) or tally.unsupported[at] == 0
    }
  }

  claim every each in tally.added_since(old tally) { may_wait(tally, each, quarter, deductions) }

  unsupported = List.filled_by(deductions.size, at => at).filter(at => tally.unsupported[at] > 0)
  on_time = unsupported.filter(at => deductions[at].timing(quarter).is_on_time())
  to_come = unsupported.filter(at => deductions[at].timing(quarter) == :to_come)
  late = unsupported.filter(at => deductions[at].timing(quarter) == :earlier)

  // Every line tries the better evidence before any falls back on worse.
  for line in lines {
    invariant has_inferred(old tally, tally, lines, on_time)

    support_equal(edit tally, line, on_time, :exact)
  }

  support_lumps(edit tally, lines, on_time)
  spec before = tally
  support_beyond_quarter(edit tally, lines, on_time, to_come, late)
  prove every at in on_time + late { deductions[at].received_in is not none }
  prove every each in before.added_since(old tally) {
    deductions[each.deduction].received_in is not none
  }

  prove tally.added_since(old tally) == before.added_since(old tally) + tally.added_since(before)
  prove every at, deduction in deductions {
    not is_on_time(deduction, quarter) or on_time.has(at) or tally.unsupported[at] == 0
  }

  prove if every at in on_time { tally.unsupported.get(at) == some(Rupees(0)) } {
    is_quarter_supported(tally, quarter, deductions)
  }
}

// ## Ways to spend what's left of a quarter's lines

// Unpaid invoices often make up a lump by chance, so one may wait for them only if all that's on
// time ends up supported. That can depend on any of the lines, so the lumps are tried out first.
fn support_beyond_quarter(
  edit tally: Tally,
  lines: [Int],
  on_time: [Int],
  to_come: [Int],
  late: [Int],
) {
  claim has_inferred(old tally, tally, lines, on_time + to_come + late)
  claim every line in lines { is_spent(tally, line, on_time + to_come + late) }
  claim puts_on_time_first(old tally, tally, on_time, on_time + late)

  var tried = copy tally
  support_lumps(edit tried, lines, on_time + to_come + late)
  support_oldest_first(edit tried, lines, on_time, to_come + late)

  awaited = Set.of(to_come)
  waits_for_lump = tried.matches[tally.matches.size..].any(
    each => awaited.has(each.deduction)
      and tried.withheld[each.deduction] != tried.reported[each.line]
  )
  if waits_for_lump and on_time.any(at => tried.unsupported[at] > 0) {
    support_lumps_on_time_first(edit tally, lines, on_time, to_come, late)
    support_oldest_first(edit tally, lines, on_time, to_come + late)
  } else {
    tally = tried
  }
}

fn support_lumps(edit tally: Tally, lines: [Int], candidates: [Int]) {
  claim has_inferred(old tally, tally, lines, candidates)

  for line in lines { support_lump(edit tally, line, candidates, :exact) }
}

fn support_lump(edit tally: Tally, line: Int, candidates: [Int], basis: Basis) {
  claim has_added(old tally, tally, line, candidates, basis)

  if tally.unmatched[line] == 0 { return }
  amounts = candidates.map(at => tally.unsupported[at])
  lump = lumps.find(amounts, tally.unmatched[line]) else return
  for found in lump {
    invariant has_added(old tally, tally, line, candidates, basis)

    tally.support(line, candidates[found], basis)
  }
}

// A lump here is one invoice's tax to come, or has all that's on time, or has nothing to wait for.
fn support_lumps_on_time_first(
  edit tally: Tally,
  lines: [Int],
  on_time: [Int],
  to_come: [Int],
  late: [Int],
) {
  claim has_inferred(old tally, tally, lines, on_time + to_come + late)
  claim puts_on_time_first(old tally, tally, on_time, on_time + late)

  for line in lines {
    whole = to_come.filter(at => tally.withheld[at] == tally.reported[line])
    support_equal(edit tally, line, whole, :exact)
  }

  for line in lines {
    invariant puts_on_time_first(old tally, tally, on_time, on_time + late)

    beyond = tally.unmatched[line] - on_time.sum(at => tally.unsupported[at])
    if beyond >= 0
        and lumps.find((to_come + late).map(at => tally.unsupported[at]), beyond) is not none {
      support_in_order(edit tally, line, on_time, :exact)
      support_lump(edit tally, line, to_come + late, :exact)
    } else {
      support_lump(edit tally, line, on_time + late, :exact)
    }
  }
}

fn support_oldest_first(edit tally: Tally, lines: [Int], on_time: [Int], others: [Int]) {
  claim has_inferred(old tally, tally, lines, on_time + others)
  claim every line in lines { is_spent(tally, line, on_time + others) }
  claim puts_on_time_first(old tally, tally, on_time, on_time)

  for line in lines {
    invariant puts_on_time_first(old tally, tally, on_time, on_time)

    support_in_order(edit tally, line, on_time, :oldest_first)
    support_in_order(edit tally, line, others, :oldest_first)
  }
}
