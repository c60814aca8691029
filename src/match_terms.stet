// What the claims of matching mean. These use none of its code, so that a slip can't change both.
part of matching

spec fn is_nameless(line: Line) -> Bool { line.invoices.size + line.advances.size == 0 }

spec fn is_dated(line: Line) -> Bool { is_nameless(line) and line.dated is not none }

spec fn is_plain(line: Line) -> Bool { is_nameless(line) and line.dated is none }

spec fn is_ahead(deduction: Deduction, quarter: Int) -> Bool {
  not (deduction.ahead_until is some(until) and until <= quarter)
}

spec fn is_in_reach(day: Int, deduction: Deduction) -> Bool {
  deduction.deducted is some(deducted)
    and (0 <= day - deducted.day <= 120 or (deducted.is_on_receipt and 0 < deducted.day - day <= 7))
}

spec fn parts_of(deduction: Deduction) -> [Part] {
  if deduction.source is :advance(_, parts) { parts } else { [] }
}

// The line names all of the deduction, or else the invoice that has this part of it.
spec fn is_named_in(line: Line, deduction: Deduction, part: Int?) -> Bool {
  if part is some(at) {
    return parts_of(deduction).get(at) is some(each) and line.invoices.has(each.invoice)
  }

  match deduction.source {
    :invoice(invoice) => line.invoices.has(invoice)
    :advance(reference, _) => line.advances.has(reference)
  }
}

pub spec fn for_part(shares: [Match], deduction: Int, part: Int?) -> Rupees {
  shares.sum(each => if each.deduction == deduction and each.part == part {
    each.amount
  } else {
    Rupees(0)
  })
}

// The line may support all of the deduction.
pub spec fn may_support(line: Line, deduction: Deduction) -> Bool {
  if not is_nameless(line) { return is_named_in(line, deduction, none) }
  if line.dated is some(day) {
    is_in_reach(day, deduction)
  } else {
    not is_ahead(deduction, line.quarter)
  }
}

// The line has nothing left, or else nothing that it may support is unsupported.
spec fn is_exhausted(tally: Tally, at: Int, line: Line, deductions: [Deduction]) -> Bool {
  tally.unmatched.get(at) == some(Rupees(0)) or every position, deduction in deductions {
    not may_support(line, deduction) or tally.unsupported.get(position) == some(Rupees(0))
  }
}

// The same goes for the parts of advances that the line's invoices have.
spec fn has_exhausted_parts(tally: Tally, at: Int, line: Line, deductions: [Deduction]) -> Bool {
  tally.unmatched.get(at) == some(Rupees(0)) or every position, deduction in deductions {
    tally.unsupported.get(position) == some(Rupees(0)) or every part, each in parts_of(deduction) {
      not line.invoices.has(each.invoice)
        or for_part(only_named(tally.matches), position, part) == each.tax
    }
  }
}

spec fn is_on_time(deduction: Deduction, quarter: Int) -> Bool {
  not is_ahead(deduction, quarter)
    and deduction.received_in is some(received)
    and quarter <= received
}

spec fn is_quarter_supported(tally: Tally, quarter: Int, deductions: [Deduction]) -> Bool {
  every at, deduction in deductions {
    not is_on_time(deduction, quarter) or tally.unsupported.get(at) == some(Rupees(0))
  }
}

// One of the ways in which the lines with names could be shared out.
spec fn is_sharing(shares: [Match], lines: [Line], deductions: [Deduction]) -> Bool {
  every share in shares {
    share.amount >= 0
      and 0 <= share.line < lines.size
      and 0 <= share.deduction < deductions.size
      and is_named_in(lines[share.line], deductions[share.deduction], share.part)
  }
    and every at, line in lines { from_line(shares, at) <= line.tax }
    and every at, deduction in deductions {
      for_deduction(shares, at) <= deduction.amount
        and every part, each in parts_of(deduction) { for_part(shares, at, part) <= each.tax }
    }
}

// No way of sharing them out accounts for more.
spec fn is_fullest(shares: [Match], lines: [Line], deductions: [Deduction]) -> Bool {
  every other: AnyShares {
    not is_sharing(other.shares, lines, deductions)
      or other.shares.sum(each => each.amount) <= shares.sum(each => each.amount)
  }
}

// A list of any size, so that a proof can always add one more.
spec data AnyShares { shares: List<Match> }

spec fn is_ever_named(lines: [Line], deduction: Deduction, part: Int?) -> Bool {
  any line in lines { is_named_in(line, deduction, part) }
}

// Each deduction is supported in full, or else just parts of it are named, and those are.
spec fn covers_all_named(shares: [Match], lines: [Line], deductions: [Deduction]) -> Bool {
  is_sharing(shares, lines, deductions) and every at, deduction in deductions {
    for_deduction(shares, at) == deduction.amount
      or (not is_ever_named(lines, deduction, none) and every part, each in parts_of(deduction) {
        not is_ever_named(lines, deduction, part) or for_part(shares, at, part) == each.tax
      })
  }
}

// One of the ways in which the dated lines could be shared out among what `others` leave.
spec fn is_dated_sharing(
  shares: [Match],
  others: [Match],
  lines: [Line],
  deductions: [Deduction],
) -> Bool {
  every share in shares {
    share.amount >= 0
      and 0 <= share.line < lines.size
      and 0 <= share.deduction < deductions.size
      and is_dated(lines[share.line])
      and may_support(lines[share.line], deductions[share.deduction])
  }
    and every at, line in lines { from_line(shares, at) <= line.tax }
    and every at, deduction in deductions {
      for_deduction(shares, at) + for_deduction(others, at) <= deduction.amount
    }
}

spec fn has_fullest_dated(matches: [Match], lines: [Line], deductions: [Deduction]) -> Bool {
  every other: AnyShares {
    not is_dated_sharing(other.shares, not_dated(matches), lines, deductions)
      or other.shares.sum(each => each.amount) <= only_dated(matches).sum(each => each.amount)
  }
}
